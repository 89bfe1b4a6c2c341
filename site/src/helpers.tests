import ./market { Market }
import ./news { News }

// Gulls go from 0.80 Suns to 1.00. Bram hears at stop 5, Yusra at 7, Petra at 9 and Idris at 11.
pub const gulls_rise = News { lands: 1, currency: :gull, was: 80, worth: 100 }

// Plays a day up to the stop `until`, pressing at each of these stops.
pub fn played(news: [News], presses: [Int], until: Int = 40) -> Market {
  var market = Market(news)
  while market.stop < until {
    if presses.has(market.stop) and market.offer() is some(offer) { _ = market.accept(offer) }
    market.walk_on()
  }

  market
}
