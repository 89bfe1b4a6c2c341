import ./helpers { gulls_rise, played }
import ./news { News }

test "the walker beats the runner to some stalls and not to others" {
  // The walker passes Petra at 6 and 16, and Petra hears at 9.
  expect beats_the_news(played([gulls_rise], [], until: 6), :petra)
  expect not beats_the_news(played([gulls_rise], [], until: 7), :petra)
  expect beats_the_news(played([gulls_rise], [], until: 9), :petra)
  expect not beats_the_news(played([gulls_rise], [], until: 37), :petra)
}

test "after a trade, that stall's next chance is a lap away" {
  var market = played([gulls_rise], [], until: 5)
  expect beats_the_news(market, :idris)
  _ = market.accept(market.offer() else panic("Idris takes Suns"))
  expect not beats_the_news(market, :idris)
}

test "the runner wins a tie" {
  // Bram hears at 11, just as the walker comes by.
  expect not beats_the_news(played([News { ..gulls_rise, lands: 7 }], [], until: 8), :bram)
}

test "the last stalls warn of being stranded" {
  // Moons bought at stop 30 can go home only by Marit at 38 and Zeno at 39.
  expect warning(played([], [30], until: 36)) is none
  expect warning(played([], [30], until: 37)) == :dead_end
  expect warning(played([], [30], until: 38)) == :last_chance
  expect warning(played([], [30], until: 39)) == :stranded
  expect warning(played([], [], until: 39)) == :dead_end
}

test "whoever heeds the warnings finishes in Suns" (presses: [Bool; 40]) {
  var market = Market([gulls_rise])
  while not market.is_closed() {
    wants =
      (presses[market.stop] and warning(market) != :dead_end) or warning(market) == :last_chance
    if wants and market.offer() is some(offer) { _ = market.accept(offer) }
    market.walk_on()
  }

  expect market.purse.is_home()
}
