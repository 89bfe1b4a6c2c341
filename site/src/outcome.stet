// The panel at the bell, with the result and what to do next.
import ./coins { Purse, opening_purse }
import ./game
import ./goals { Goals }
import ./opening
import ./paper { turn_over }
import ./practice_buttons { BackToMyWalk }
import ./stars { Stars }

pub view Outcome() {
  purse = game.market.purse

  // The focus comes here and not to a button, which a last press of Space would set off.
  <section class="outcome" tabindex="-1" autofocus aria-label="The closing bell">
    if game.mode is :watching {
      <h2>"The old hand's day"</h2>
      <p>"That's {purse.text()}, with no more news than you get. Your turn."</p>
    } else {
      <Stars earned={game.day.stars(purse)}/>
      <h2>{verdict(purse, game.day.par)}</h2>
      <p>{account(purse)}</p>
    }
  </section>
  <Goals day={game.day}/>
  <fieldset class="choices" aria-label="What next" disabled={game.is_too_soon}>
    has_won = game.mode is not :watching and game.day.stars(purse) > 0
    if has_won and game.day.next() is some(next) {
      <button class="primary" on.click={opening.open_day(next)}>"On to day {next}"</button>
    }
    if game.mode is not :watching { <GoOver label="Go over my walk"/> }
    <button class.primary={not has_won} on.click={game.start()}>
      if game.mode is :watching { "Play this day" } else { "Try this day again" }
    </button>
    <button on.click={game.watch()}>"Watch the old hand"</button>
  </fieldset>
}

// A practice earns no stars, and stands beside the real walk's result.
pub view PracticeOutcome(real_purse: Purse) {
  <section class="outcome" tabindex="-1" autofocus aria-label="The closing bell">
    <h2>"End of the practice"</h2>
    <dl class="results">
      <div><dt>"This practice"</dt><dd>{game.market.purse.text()}</dd></div>
      <div><dt>"Your real walk"</dt><dd>{real_purse.text()}</dd></div>
    </dl>
    <p>"The old hand makes {game.day.par}. A practice doesn't go in your ledger."</p>
  </section>
  <fieldset class="choices" aria-label="What next" disabled={game.is_too_soon}>
    <GoOver label="Go over this practice"/>
    <BackToMyWalk class="primary"/>
  </fieldset>
}

view GoOver(label: Str) {
  <button class="go-over" on.click={turn_over()}>
    if game.is_going_over { "Show the receipt" } else { {label} }
  </button>
}

fn verdict(purse: Purse, par: Int) -> Text {
  if not purse.is_home() { return "Caught holding {purse.currency.plural}" }
  if purse.coins > par { return "You beat the old hand!" }
  if purse.coins == par { return "Level with the old hand" }
  if purse.coins > opening_purse.coins { return "Home with a profit" }
  if purse.coins == opening_purse.coins { "Home with what you brought" } else { "Home, but poorer" }
}

fn account(purse: Purse) -> Text {
  if not purse.is_home() {
    return "The bell rang on {purse.text()}, and only Suns count."
  }

  "You came with {opening_purse.text()}, and leave with {purse.text()}."
}
