// What a player could work out from the square about the rest of the walk. None of it uses news
// that hasn't landed.
import ./coins { Currency }
import ./market { Market, closing_stop, stall_at }
import ./stalls { Stall, stall_count }

// Whether the walker will be at this stall before the bell, and before any runner who's bringing
// it news.
pub fn beats_the_news(market: Market, stall: Stall) -> Bool {
  // A changer who has just made a deal won't make another until the next lap.
  earliest = market.stop + (if market.has_traded_here() { 1 } else { 0 })
  visit = earliest + (Int(stall) - earliest).floor_mod(stall_count)
  visit < closing_stop and market.unheard(stall).all(item => item.reaches(stall) > visit)
}

// Whether the stalls from this stop on can turn a currency into Suns.
fn has_way_home(currency: Currency, from: Int) -> Bool {
  var reachable = Set.of([currency])
  for stop in from..closing_stop {
    stall = stall_at(stop)
    if reachable.has(stall.first) or reachable.has(stall.second) {
      reachable.add(stall.first)
      reachable.add(stall.second)
    }
  }

  reachable.has(:sun)
}

pub table Warning | words: Str {
  last_chance     | "Last chance! Trade here, or you can't get back to Suns."
  dead_end        | "Careful! There's no way back to Suns after this trade."
  dead_end_ahead  | "Careful! There's no way back to Suns after that trade."
  stranded        | "There's no way back to Suns before the bell."
}

pub fn warning(market: Market) -> Warning? {
  can_pass = has_way_home(market.purse.currency, market.stop + 1)
  offer = market.offer() else return if can_pass { warning_ahead(market) } else { :stranded }
  match (can_pass, has_way_home(offer.received.currency, market.stop + 1)) {
    (true, true) => none
    (true, false) => :dead_end
    (false, true) => :last_chance
    (false, false) => :stranded
  }
}

fn warning_ahead(market: Market) -> Warning? {
  ahead = try market.offer_ahead()
  if has_way_home(ahead.exchange.received.currency, ahead.stop + 1) {
    none
  } else {
    :dead_end_ahead
  }
}
