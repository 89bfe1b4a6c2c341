fn Stroll.run(edit self, seconds: F64, pace: Pace) {
  for _ in 0..(seconds * 100.0).to_int_clamped(0, 100_000) { @advance(0.01, pace) }
}

test "a press counts only alongside the stall" {
  var walk = Stroll([])
  offer = walk.market.offer() else panic("Orla takes Suns")
  walk.run(0.9, :stroll)
  expect not walk.press(offer)
  walk.run(0.1, :stroll)
  expect walk.press(offer)
  expect not walk.press(offer)
}

test "a browser waits at each stall until told to walk on" {
  var walk = Stroll([])
  walk.run(60.0, :browse)
  expect walk.market.stop == 0 and walk.is_waiting(:browse)
  walk.hurry()
  walk.run(60.0, :browse)
  expect walk.market.stop == 1 and walk.is_waiting(:browse)
}

test "hurrying over open ground stops at the stall ahead" {
  var walk = Stroll([])
  walk.hurry()
  walk.hurry()
  walk.run(1.0, :stroll)
  expect walk.market.stop == 0 and walk.is_alongside()
}

test "a very long frame moves on by one stall" {
  var walk = Stroll([])
  walk.advance(1000.0, :brisk)
  expect walk.market.stop == 1 and not walk.is_alongside()
}

// How many hundredths of a second it takes to get to this stop.
fn Stroll.time_to(edit self, stop: Int, pace: Pace) -> Int {
  var taken = 0
  while @market.stop < stop {
    @advance(0.001, pace)
    taken += 1
  }

  taken / 10
}

test "each pace takes its own time over a stop, and hurrying ends at the next stall" {
  var walk = Stroll([])
  expect walk.time_to(1, :stroll) == 320
  expect walk.time_to(2, :brisk) == 180

  // Half of stop 2 goes by in a hurry, and then three tenths of stop 3.
  walk.run(0.9, :brisk)
  walk.hurry()
  expect walk.time_to(3, :brisk) == 25
  expect walk.time_to(4, :brisk) == 15 + 126
}
