import widgets/dialog
import widgets/shortcuts
import ./how_to_play { HowToPlay }
import ./keys

pub view HelpDialog(on.close) {
  <dialog.Dialog aria-label="How to play" on.close={on.close()}>
    <div class="stack">
      // Otherwise the focus would go to Close, and a small window would scroll past the rules.
      <h2 tabindex="-1" autofocus>"How to play"</h2>
      <HowToPlay/>
      <p>
        "Each percentage compares a rate with the harbor's latest prices. Changers take a small cut, "
        "round down to whole coins, and lower a rate once you've used it. Paying that cut to hold "
        "the right coin for a bargain up ahead is how the old hand does so well."
      </p>
      <p>
        "At a stall that doesn't deal in your coin, the card shows the next offer for your purse. "
        <strong>"Go and trade"</strong>
        " hurries you to that stall and takes it. If news changes the rate before you get there, "
        "you stop without trading. Pausing calls it off."
      </p>
      <p>
        "At the bell, "
        <strong>"Go over my walk"</strong>
        " lists your turning points: the offers where you chose otherwise than the old hand would "
        "have. Each shows what the old hand would have finished with after its choice and after "
        "yours, and the trades that it would have made. The difference is what you lost or gained."
      </p>
      <p>
        <strong>"Practice from here"</strong>
        ", on a turning point or a trade, puts you back at that stall just as you stood, and tells "
        "you what the old hand would do at each offer. It never changes your real walk or your "
        "ledger. "
        <strong>"Back to my walk"</strong>
        ", in a pause or at the bell, drops the practice."
      </p>
      <shortcuts.Sheet commands={keys.commands}/>
      <button on.click={on.close()}>"Close"</button>
    </div>
  </dialog.Dialog>
}
