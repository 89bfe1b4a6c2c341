// The offer card's warnings. site/page_layout.css puts them under Trade or over the harbor.
import ./game
import ./market { Market, stall_at }
import ./outlook

pub view Warnings(market: Market) {
  <div class="room-for-cautions">
    <div class="cautions" role="status">
      if game.errand is :missed(planned) {
        changer = stall_at(planned.stop).changer
        <p class="caution">"No trade was made, since {changer}'s rate changed on the way."</p>
      }
      if game.mode is not :watching and outlook.warning(market) is some(warning) {
        <p class="caution">{warning.words}</p>
      }
    </div>
  </div>
}
