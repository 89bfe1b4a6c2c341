// The latest word from the harbor, and who has yet to hear it.
import ./coin_art { CoinIcon }
import ./coins { decimal }
import ./market { Market }
import ./news { News }
import ./stalls { Stall }

const shown_count = 3

pub view NewsList(market: Market) {
  latest = market.landed_news().reversed()

  <section class="news" aria-label="Harbor news">
    if latest.is_empty() {
      <p class="detail">"No news yet, but a ship is coming in."</p>
    }
    <ol aria-live="polite">
      for item in latest[..min(shown_count, latest.size)] {
        <li>
          <CoinIcon currency={item.currency}/>
          <div>
            <p class="headline">{item.headline}</p>
            <p class="move" class.rise={item.is_rise()}>{move_words(item)}</p>
            <p class="detail unaware" aria-live="off">{unaware_words(item, market.stop)}</p>
          </div>
        </li>
      }
    </ol>
  </section>
}

fn move_words(item: News) -> Text {
  verb = if item.is_rise() { "rise" } else { "fall" }
  "{item.currency.plural} {verb} from {decimal(item.was)} to {decimal(item.worth)} Suns"
}

fn unaware_words(item: News, stop: Int) -> Text {
  unaware = Stall.all.filter(stall => item.is_on_its_way(stall, stop))
  if unaware.is_empty() { return "Everyone has heard" }
  "Yet to hear: {unaware.map(stall => stall.changer).join(", ")}"
}
