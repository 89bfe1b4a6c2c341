import widgets/dialog
import widgets/shortcuts
import ./how_to_play { HowToPlay }
import ./keys

pub view HelpDialog(on.close) {
  <dialog.Dialog aria-label="How to play" on.close={on.close()}>
    <div class="stack">
      // Otherwise the focus would go to Close, and a small window would scroll past the rules.
      <h2 tabindex="-1" autofocus>"How to play"</h2>
      <HowToPlay/>
      <p>
        "Each percentage compares a rate with the harbor's latest prices. Changers take a small cut, "
        "round down to whole coins, and lower a rate once you've used it. Paying that cut to hold "
        "the right coin for a bargain up ahead is how the old hand does so well."
      </p>
      <shortcuts.Sheet commands={keys.commands}/>
      <button on.click={on.close()}>"Close"</button>
    </div>
  </dialog.Dialog>
}
