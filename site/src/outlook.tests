import ./days { Day, DayNumber }
import ./helpers { gulls_rise, moments, played }
import ./news { News }

test "the walker beats the runner to some stalls and not to others" {
  // The walker passes Petra at 6 and 16, and Petra hears at 9.
  expect beats_the_news(played([gulls_rise], [], until: 6), :petra)
  expect not beats_the_news(played([gulls_rise], [], until: 7), :petra)
  expect beats_the_news(played([gulls_rise], [], until: 9), :petra)
  expect not beats_the_news(played([gulls_rise], [], until: 37), :petra)
}

test "after a trade, that stall's next chance is a lap away" {
  var market = played([gulls_rise], [], until: 5)
  expect beats_the_news(market, :idris)
  _ = market.accept(market.offer() else panic("Idris takes Suns"))
  expect not beats_the_news(market, :idris)
}

test "the runner wins a tie" {
  // Bram hears at 11, just as the walker comes by.
  expect not beats_the_news(played([News { ..gulls_rise, lands: 7 }], [], until: 8), :bram)
}

test "the last stalls warn of being stranded" {
  // Moons bought at stop 30 can go home only by Marit at 38 and Zeno at 39.
  expect warning(played([], [30], until: 31)) is none
  expect warning(played([], [30], until: 35)) == :dead_end_ahead
  expect warning(played([], [30], until: 36)) == :dead_end_ahead
  expect warning(played([], [30], until: 37)) == :dead_end
  expect warning(played([], [30], until: 38)) == :last_chance
  expect warning(played([], [30], until: 39)) == :stranded
  expect warning(played([], [], until: 39)) == :dead_end
}

test "whoever heeds the warnings finishes in Suns" (presses: [Bool; 40]) {
  var market = Market([gulls_rise])
  while not market.is_closed() {
    wants =
      (presses[market.stop] and warning(market) != :dead_end) or warning(market) == :last_chance
    if wants and market.offer() is some(offer) { _ = market.accept(offer) }
    market.walk_on()
  }

  expect market.purse.is_home()
}

// Tries every way of playing from here, with the real offers.
fn can_end_in_suns(take market: Market) -> Bool {
  if market.purse.is_home() or market.is_closed() { return market.purse.is_home() }
  can_after_trading(market) or can_after_passing(market)
}

fn can_after_trading(take market: Market) -> Bool {
  var next = market
  offer = next.offer() else return false
  next.accept(offer) and can_end_in_suns(next)
}

fn can_after_passing(take market: Market) -> Bool {
  var next = market
  next.walk_on()
  can_end_in_suns(next)
}

// The market on reaching the first stall, from here on, that has an offer.
fn at_next_offer(take market: Market) -> Market {
  var next = market
  while next.offer() is none and not next.is_closed() { next.walk_on() }
  next
}

test "a warning is given exactly when trying every way of playing bears it out" (
  number: DayNumber,
  presses: [Bool; 40],
) {
  for market in moments(Day(number).news, presses) {
    (by_passing, by_trading) = (can_after_passing(market), can_after_trading(market))
    given = warning(market)
    expect (given == :stranded) == (not by_passing and not by_trading)
    expect (given == :last_chance) == (by_trading and not by_passing)
    expect (given == :dead_end) == (by_passing and not by_trading and market.offer() is not none)

    next = at_next_offer(market)
    is_passing = market.offer() is none and not market.has_traded_here() and not next.is_closed()
    expect (given == :dead_end_ahead) == (is_passing and by_passing and not can_after_trading(next))
  }
}

// Walks to the stall's next chance of a deal, and watches its board on the way.
fn finds_it_unchanged(market: Market, stall: Stall) -> Bool {
  var future = market.as_known()
  while not future.is_closed() and future.boards[Int(stall)] == market.boards[Int(stall)] {
    if stall_at(future.stop) == stall and not future.has_traded_here() { return true }
    future.walk_on()
  }

  false
}

test "a bargain is solid exactly when it lasts until the walker gets there" (
  number: DayNumber,
  presses: [Bool; 40],
) {
  for market in moments(Day(number).news, presses) {
    for stall in Stall.all {
      expect beats_the_news(market, stall) == finds_it_unchanged(market, stall)
    }
  }
}
