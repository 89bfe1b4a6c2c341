import ./helpers { played }

test "an arrow runs from the coin that was paid to the coin that was received" {
  // Suns go to Moons and back, and then to Moons again.
  [out, back, again] = arrows(played([], [0, 10, 20]).trades, 0) else panic("three trades")
  expect out.start.distance(corner(:sun)) < 20.0 and out.end.distance(corner(:moon)) < 20.0
  expect back.start.distance(corner(:moon)) < 20.0 and back.end.distance(corner(:sun)) < 20.0
  expect out.bend.distance(back.bend) > 20.0 and out.bend.distance(again.bend) > 20.0
}
