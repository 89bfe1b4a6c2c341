import ./coins { Currency }
import ./market { Market, Stop }
import ./news { News }
import ./stalls { Worth }

// Gulls go from 0.80 Suns to 1.00. Bram hears at stop 5, Yusra at 7, Petra at 9 and Idris at 11.
pub const gulls_rise = News { lands: 1, currency: :gull, was: 80, worth: 100 }

// Plays a day up to the stop `until`, pressing at each of these stops.
pub fn played(news: [News], presses: [Int], until: Int = 40) -> Market {
  var market = Market(news)
  while market.stop < until {
    if presses.has(market.stop) and market.offer() is some(offer) { _ = market.accept(offer) }
    market.walk_on()
  }

  market
}

// The market at every moment of a day: on reaching each stop, and again after any trade there.
pub fn moments(news: [News], presses: [Bool; 40]) -> List<Market> {
  var market = Market(news), seen = List<Market>()
  for is_pressed in presses {
    seen.push(market)
    if is_pressed and market.offer() is some(offer) and market.accept(offer) { seen.push(market) }
    market.walk_on()
  }

  seen.push(market)
  seen
}

// For generating news that lands within the day, which few values of a u8 would.
pub data Ship { lands: Stop, currency: Currency, worth: Worth }

pub fn news_of(ships: [Ship]) -> List<News> {
  ships.map(it => News { lands: u8(it.lands), currency: it.currency, was: 100, worth: it.worth })
}
