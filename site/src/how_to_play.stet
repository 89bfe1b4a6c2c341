// The rules, for the first screen and for the help dialog.
import icons { Icon }
import ./coin_art { CoinIcon }
import ./coins { opening_purse }
import ./market { lap_count }

pub view HowToPlay() {
  <dl>
    <dt><CoinIcon currency={:sun}/></dt>
    <dd>
      "You have {opening_purse.text()} and {lap_count} laps of the square. "
      <strong>"Finish in Suns, with more."</strong>
      " One press trades your whole purse at the stall alongside."
    </dd>
    <dt><span class="bargain lasting">"+16%"</span></dt>
    <dd>"Ships bring new prices. A changer who hasn't heard yet is offering a bargain."</dd>
    <dt><span class="bargain">"+16%"</span></dt>
    <dd>"A runner with the news, or the closing bell, will beat you to this one."</dd>
    <dt><span class="tag"><Icon name={icons.hourglass}/>"3"</span></dt>
    <dd>"Three stalls from now, this changer will hear the news and rechalk the board."</dd>
  </dl>
}
