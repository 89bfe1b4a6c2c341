// The rules, for the first screen and for the help dialog.
import icons { Icon }
import ./coin_art { CoinIcon }
import ./coins { opening_purse }
import ./market { lap_count }

pub view HowToPlay() {
  <dl>
    <dt><CoinIcon currency={:sun}/></dt>
    <dd>
      "You have {opening_purse.text()} and {lap_count} laps of the square. "
      <strong>"Finish in Suns, with more."</strong>
      " One press trades your whole purse at the stall alongside."
    </dd>
    <dt><span class="bargain lasting">"+16%"</span></dt>
    <dd>"Ships bring new prices. A changer who hasn't heard yet is offering a bargain."</dd>
    <dt><span class="bargain">"+16%"</span></dt>
    <dd>"You won't get to this one in time. Runners spread the news at half your pace."</dd>
    <dt><span class="tag"><Icon name={icons.hourglass}/>"3"</span></dt>
    <dd>"This changer hears in three stops, and will rechalk the board."</dd>
  </dl>
}
