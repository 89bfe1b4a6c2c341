fn day(number: DayNumber) -> Day { Day { number, news: [], par: 200 } }

fn suns(coins: Int) -> Purse { Purse { currency: :sun, coins } }

test "the ledger keeps each day's best finish in Suns" {
  var ledger = Ledger {}
  for coins in [120, 170, 90] { ledger.record(day(1), suns(coins)) }
  ledger.record(day(1), Purse { currency: :gull, coins: 500 })
  expect ledger.entries == [Entry { day: 1, suns: 170, par: 200, stars: 3 }]
  expect ledger.best(1) == 170 and ledger.best(2) is none
}

test "a result that was saved against another par loses neither its Suns nor its stars" {
  var ledger = Ledger { entries: [Entry { day: 1, suns: 170, par: 200, stars: 3 }] }
  ledger.record(Day { ..day(1), par: 400 }, suns(180))
  expect ledger.entries == [Entry { day: 1, suns: 180, par: 400, stars: 3 }]

  ledger.entries = [Entry { day: 1, suns: 180, par: 400, stars: 1 }]
  ledger.record(day(1), suns(170))
  expect ledger.entries == [Entry { day: 1, suns: 180, par: 400, stars: 3 }]
}

test "someone who has won every day starts again from the first" {
  entries = List.filled_by(9999, i => Entry { day: i + 1, suns: 101, par: 200, stars: 1 })
  expect Ledger { entries }.first_day_to_win() == 1
  expect Ledger { entries: entries[..9998] }.first_day_to_win() == 9999
}

test "the day to play is the first without a star" {
  var ledger = Ledger {}
  ledger.record(day(3), suns(150))
  expect ledger.first_day_to_win() == 1
  ledger.record(day(1), suns(150))
  ledger.record(day(2), suns(100))
  expect ledger.first_day_to_win() == 2
}
