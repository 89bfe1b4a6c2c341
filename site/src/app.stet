import browser
import icons { Icon }
import widgets/dialog
import widgets/shortcuts
import widgets/tooltips
import ./ahead { Ahead }
import ./focus
import ./frames
import ./game
import ./help_dialog { HelpDialog }
import ./kept
import ./keys
import ./ledger { Ledger }
import ./ledger_dialog { LedgerDialog }
import ./news_list { NewsList }
import ./offer_card { OfferCard }
import ./opening
import ./outcome { Outcome, PracticeOutcome }
import ./practice_buttons { BackToMyWalk }
import ./purse_card { PurseCard }
import ./receipt { Receipt }
import ./receipt_paper { ReceiptPaper }
import ./review_paper { ReviewPaper }
import ./sound
import ./square { Square }
import ./stroll { Pace, Stroll, longest_frame }
import ./welcome { Welcome }

// No frame, however late it comes, is long enough to carry the walker past a stall.
claim before Stroll.advance(_, seconds, _) { not (seconds > longest_frame) }

// The walk advances in just one place, which waits for a frame each time.
claim never uses Stroll.advance except [frames.walk_to_the_bell]

// A walk that has a trade in it is forgotten only if the player agrees.
claim before kept.forget_real(_) {
  opening.has_trades_to_lose returned false or dialog.confirm returned true
}

// Only these change a day's walk or the ledger, and each is proved not to do so in a practice.
claim never uses kept.keep_real except [game.keep_move, game.keep_pace]
claim never uses kept.forget_real except [opening.start_over]
claim never uses Ledger.record except [frames.record_result]

type Sheet = ledger | help

var sheet: Sheet? = none
var listener = shortcuts.Listener()

fn show(wanted: Sheet) {
  game.pause()
  @sheet = wanted
}

fn hear_key(event: KeyEvent) {
  // Space is left to the browser, which presses the button.
  if event.key == " " and focus.is_on_tabbed_button() { return }
  if event.key == "ArrowRight" { focus.leave_tabbed_button() }
  wanted = @listener.press(event, keys.available) else return

  // One press is one trade, however long the key is held.
  if event.repeat and wanted != :walk_on { return }
  match wanted {
    :trade => if game.market.offer() is some(shown) { game.trade(shown) }
    :walk_on => game.hurry()
    :go => if game.market.offer_ahead() is some(shown) { game.go_and_trade(shown) }
    :pause => if game.phase == :paused { game.resume() } else { game.pause() }
    :help => show(:help)
  }
}

action ask_to_start_over() {
  skip if running

  if opening.has_trades_to_lose() {
    is_agreed = await dialog.confirm(
      "Start day {game.day.number} over?",
      detail: "This walk and its trades will be forgotten. Your ledger stays as it is.",
      accept: "Forget this walk",
      decline: "Keep my walk",
      is_destructive: true,
    )
    if not is_agreed { return }
  }

  opening.start_over()
}

// Back and Forward needn't load the page. They may wake it as it was left, however much has been
// played since, or change only its address.
task follow_the_history {
  window.on_pageshow(event => if event.persisted { come_back() })
  window.on_popstate(_ => come_back())
}

fn come_back() {
  ask_to_start_over.stop()
  @sheet = none
  opening.open_afresh()
}

view Page() {
  <main
    class="dark phase-{game.phase.name}"
    class.practice={game.mode is :practice(_)}
    on.keydown={hear_key(event)}
  >
    <Header/>
    <div class="stage">
      <Square/>
      if game.phase == :closed {
        <Tray/>
      } else if game.mode is :practice(_) {
        <p class="practice-mark" role="status">"Practice"</p>
      }
      if game.phase == :paused {
        <div class="paused">
          <button class="primary" autofocus on.click={game.resume()}>"Resume"</button>
          if game.mode is :practice(_) {
            <BackToMyWalk/>
          } else {
            <button on.click={ask_to_start_over()}>"Start over"</button>
          }
        </div>
      }
    </div>
    <div class="panel" id="panel">
      match game.phase {
        :welcome => <Welcome/>
        // One receipt can lead straight to another, whose outcome has to take the focus afresh.
        :closed => if game.mode is :practice(real) {
          <PracticeOutcome key={game.day.number} real_purse={real.purse}/>
        } else {
          <Outcome key={paper_title("receipt")}/>
        }
        :walking | :paused => {
          <PurseCard market={game.market} day_number={game.day.number}/>
          <Ahead market={game.market}/>
          <div class="dealings">
            <OfferCard/>
            <NewsList market={game.market}/>
            <SaveWarning/>
          </div>
        }
      }
      if game.phase is :welcome | :closed { <SaveWarning/> }
      <Paces/>
    </div>
    if @sheet == :ledger { <LedgerDialog on.close={@sheet = none}/> }
    if @sheet == :help { <HelpDialog on.close={@sheet = none}/> }
    <dialog.ConfirmDialog/>
    <tooltips.Tooltips/>
  </main>
}

// Stet's own notice would lie on top of Trade, so the slots leave it to this.
view SaveWarning() {
  if kept.has_failed or sound.setting.has_failed {
    <p class="unsaved" role="alert">
      "This browser can't save, so a reload would lose your latest moves."
    </p>
  }
}

view Tray() {
  title = paper_title(if game.is_going_over { "turning points" } else { "receipt" })

  // Each paper has a tray of its own, so that it opens at its top.
  <div class="tray" tabindex="0" key={title}>
    if game.is_going_over {
      <ReviewPaper walk={game.market} par={game.day.par} title={title}/>
    } else {
      <ReceiptPaper receipt={Receipt(game.market)} title={title}/>
    }
  </div>
}

view Header() {
  <header>
    <h1>"Before the Chalk Dries"</h1>
    if game.phase == :walking {
      <Tool label="Pause" icon={icons.pause} on.click={game.pause()}/>
    }
    <Tool
      label={if sound.setting.value { "Turn sound off" } else { "Turn sound on" }}
      icon={if sound.setting.value { icons.volume_2 } else { icons.volume_x }}
      on.click={sound.toggle()}
    />
    <Tool label="Ledger" icon={icons.book_open} on.click={show(:ledger)}/>
    <Tool label="How to play" icon={icons.circle_question_mark} on.click={show(:help)}/>
  </header>
}

view Tool(label: Str, icon: icons.Drawing, ...button) {
  <button class="ghost icon" aria-label={label} data-tip={label} ...><Icon name={icon}/></button>
}

fn paper_title(contents: Str) -> Text {
  whose = match game.mode {
    :real(_) => "Your"
    :watching => "The old hand's"
    :practice(_) => "Practice"
  }

  "{whose} {contents} for day {game.day.number}"
}

view Paces() {
  <p class="pace-hint">{game.pace.hint}</p>
  <div class="segmented" role="group" aria-label="Pace">
    for pace in Pace.all {
      <button aria-pressed={pace == game.pace} on.click={game.choose_pace(pace)}>
        {pace.label}
      </button>
    }
  </div>
}
