import ./days { Day, DayNumber }
import ./helpers { gulls_rise, moments, played }

expect play([]).trades.is_empty()

test "the old hand gets ahead of the news" {
  market = play([gulls_rise])
  expect market.purse.is_home() and market.purse.coins >= 119
}

test "the old hand doesn't act on news that hasn't landed" {
  // With hindsight, this is the place to buy Gulls.
  later_rise = News { ..gulls_rise, lands: 6 }
  expect choice(played([later_rise], [], until: 5)) is none
  expect choice(played([gulls_rise], [], until: 5)) is not none
}

test "on any day, the old hand chooses as if no more ships were coming" (
  number: DayNumber,
  presses: [Bool; 40],
) {
  for market in moments(Day(number).news, presses) {
    expect choice(market) == choice(market.as_known())
  }
}
