import ./helpers { played }

test "an arrow runs from the coin that was paid to the coin that was received" {
  // Suns go to Moons and back, and then to Moons again.
  [out, back, again] = arrows(played([], [0, 10, 20]).trades, 0) else panic("three trades")
  expect out.start.distance(corner(:sun)) < 20.0 and out.end.distance(corner(:moon)) < 20.0
  expect back.start.distance(corner(:moon)) < 20.0 and back.end.distance(corner(:sun)) < 20.0
  expect out.bend.distance(back.bend) > 20.0 and out.bend.distance(again.bend) > 20.0
}

test "in a long loop, the last trade's number doesn't cover an earlier one" {
  drawn = arrows(played([], [4, 6, 12, 13, 16, 22, 28, 31, 32, 38]).trades, 0)
  expect drawn[..9].all(earlier => earlier.label.distance(drawn[9].label) >= 15.0)
}
