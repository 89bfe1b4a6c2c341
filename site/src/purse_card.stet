// What the player holds, and how much of the day is left.
import ./coin_art { CoinIcon }
import ./market { Market, closing_stop, lap_at, lap_count }

pub view PurseCard(market: Market, day_number: Int) {
  purse = market.purse
  lap = lap_at(market.stop)
  left = closing_stop - market.stop

  <section class="purse-card" aria-label="The purse">
    <p class="purse"><CoinIcon currency={purse.currency}/><output>{purse.text()}</output></p>
    <p class="worth">
      if purse.is_home() {
        "Home in Suns"
      } else {
        suns = purse.coins * market.worth(purse.currency) / 100
        "About {suns.with_noun("Sun", "Suns")} at the harbor price"
      }
    </p>
    <div class="stops" aria-hidden="true">
      for stop in 0..closing_stop {
        <span class.past={stop <= market.stop}></span>
      }
    </div>
    <p class="clock">
      <span>"Day {day_number}, lap {lap} of {lap_count}"</span>
      <span>"{left.with_noun("stall", "stalls")} to the bell"</span>
    </p>
  </section>
}
