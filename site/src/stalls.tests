test "a board opens at the fair rates, less the changer's cut" {
  // Moons are worth 1.25 Suns, and Orla keeps 2%.
  board = Board(:orla)
  expect board.quote(:sun) == Quote { takes: :sun, gives: :moon, rate: 78 }
  expect board.quote(:moon) == Quote { takes: :moon, gives: :sun, rate: 122 }
  expect board.quote(:gull) is none
}

test "a trade marks down only the line that was used" {
  var board = Board(:orla)
  board.mark_down(:moon)
  expect (board.forward, board.back) == (78, 115)
  board.mark_down(:sun)
  expect (board.forward, board.back) == (74, 115)
}

test "news wipes the board, unless it's about another stall's coins" {
  var board = Board(:orla)
  board.mark_down(:sun)
  board.hear(:gull, 120)
  expect (board.forward, board.back) == (74, 122)
  board.hear(:moon, 150)
  expect (board.forward, board.back) == (65, 147)
}

test "each stall shares a currency with the next" {
  for i, stall in Stall.all {
    expect stall.second == Stall.all[(i + 1) % stall_count].first
  }
}

expect Stall.all.size == stall_count
expect Stall.all.map(stall => stall.distance()) == [1, 2, 3, 4, 5, 5, 4, 3, 2, 1]
