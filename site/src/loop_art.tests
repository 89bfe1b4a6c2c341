import ./helpers { played }
import ./market { Market }

test "an arrow runs from the coin that was paid to the coin that was received" {
  // Suns go to Moons and back, and then to Moons again.
  [out, back, again] = arrows(played([], [0, 10, 20]).trades, 0) else panic("three trades")
  expect out.start.distance(corner(:sun)) < 20.0 and out.end.distance(corner(:moon)) < 20.0
  expect back.start.distance(corner(:moon)) < 20.0 and back.end.distance(corner(:sun)) < 20.0
  expect out.bend.distance(back.bend) > 20.0 and out.bend.distance(again.bend) > 20.0
}

test "in a long loop, the last trade's number doesn't cover an earlier one" {
  drawn = arrows(played([], [4, 6, 12, 13, 16, 22, 28, 31, 32, 38]).trades, 0)
  expect drawn[..9].all(earlier => earlier.label.distance(drawn[9].label) >= 15.0)
}

// Tries every way of trading from here until the purse is back in Suns, and counts the drawings.
fn check_every_drawing(take market: Market) -> Int {
  var passing = market, count = 0
  while not passing.is_closed() {
    if passing.offer() is some(offer) {
      var trading = copy passing
      expect trading.accept(offer)
      labels = arrows(trading.trades, 0).map(arrow => arrow.label)
      newest = labels.size - 1

      // A number is 12 wide at most, in a disc that's 18 across.
      expect labels[..newest].all(earlier => earlier.distance(labels[newest]) >= 15.0)
      count += 1 + if trading.purse.is_home() { 0 } else { check_every_drawing(trading) }
    }

    passing.walk_on()
  }

  count
}

test "every number can be read, in every loop that the stalls allow" {
  expect check_every_drawing(Market([])) == 44_315
}
