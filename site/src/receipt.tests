import ./helpers { gulls_rise, played }

fn summary(found: Loop) -> Text {
  "{found.first}-{found.last}: {found.start.text()} to {found.end.text()}"
}

test "a receipt has a loop that gained, a loop that lost and a trade that never came home" {
  receipt = Receipt(played([gulls_rise], [5, 15, 20, 27, 34, 39]))
  expect receipt.loops.map(summary) == ["0-1: 100 Suns to 119 Suns", "2-4: 119 Suns to 109 Suns"]
  expect receipt.loops.map(it => it.gain()) == [19, -10]
  expect receipt.open_from == 5 and receipt.total.text() == "114 Ferns"
}

test "a day without trades has an empty receipt" {
  receipt = Receipt(played([gulls_rise], []))
  expect receipt.loops.is_empty() and receipt.total == opening_purse
}

test "a loop inside another is found too" {
  // Suns, Moons, Gulls, Embers, Moons again, Ferns and Suns.
  market = played([gulls_rise], [0, 1, 6, 7, 8, 9])
  expect Receipt(market).side_loops().map(summary) == ["1-3: 78 Moons to 72 Moons"]
  expect Receipt(market).loops.map(summary) == ["0-5: 100 Suns to 84 Suns"]
}

fn side_spans(presses: [Int]) -> List<(Size, Size)> {
  Receipt(played([], presses)).side_loops().map(it => (it.first, it.last))
}

test "side loops may nest or follow each other, but not cross" {
  // Suns, Moons, Gulls, Ferns, Gulls again and Moons again.
  expect side_spans([0, 1, 2, 12, 21]) == [(2, 3), (1, 4)]

  // Suns, Moons, Gulls, Moons, Ferns and Moons.
  expect side_spans([0, 1, 11, 18, 28]) == [(1, 2), (3, 4)]

  // Suns, Moons, Gulls, Moons, Ferns and Gulls. The first Gulls were inside the loop of Moons.
  expect side_spans([0, 1, 11, 18, 22]) == [(1, 2)]

  // Suns, Moons, Suns and Moons. Going home ends a loop of its own.
  expect side_spans([0, 10, 20]).is_empty()
}

test "every trade is in a loop, but for a last stretch that repeats no currency" (
  presses: [Bool; 40],
) {
  market = played([gulls_rise], List.filled_by(40, stop => stop).filter(stop => presses[stop]))
  loops = Receipt(market).loops + Receipt(market).side_loops()
  var visited: List<coins.Currency> = [opening_purse.currency]
  for i, trade in market.trades {
    if loops.any(it => it.first <= i <= it.last) { continue }
    expect not visited.has(trade.exchange.received.currency)
    visited.push(trade.exchange.received.currency)
  }

  for a in loops {
    for b in loops { expect not (a.first < b.first <= a.last < b.last) }
  }
}
