import ./days { Day, DayNumber }
import ./helpers { Ship, gulls_rise, moments, news_of, played }

test "Gulls bought before the news sell for more after it" {
  // Idris gives 1.22 Gulls a Sun at stop 5, and then 0.98 Suns a Gull at stop 15.
  market = played([gulls_rise], [5, 15])
  expect market.trades.map(trade => trade.exchange.received.text()) == ["122 Gulls", "119 Suns"]
}

test "news reaches the stalls one after another, and only those that it concerns rechalk" {
  var market = Market([gulls_rise]), rechalked = List<(Int, Stall)>()
  while not market.is_closed() {
    before = copy market.boards
    market.walk_on()
    for i, board in market.boards {
      if board != before[i] { rechalked.push((market.stop, board.stall)) }
    }
  }

  expect rechalked == [(5, :bram), (7, :yusra), (9, :petra), (11, :idris)]
}

test "an offer from an earlier stall is refused" {
  var market = played([], [], until: 4)
  nells = market.offer() else panic("Nell takes Suns")
  market.walk_on()
  expect not market.accept(nells)
  expect market.purse == opening_purse
}

test "a stall that hasn't heard has an edge, until it hears" {
  early = played([gulls_rise], [], until: 10)
  expect early.unheard(:idris) == [gulls_rise] and early.unheard(:petra).is_empty()
  expect early.board_at(5).quotes().map(quote => early.edge(quote)) == [22, -22]

  late = played([gulls_rise], [], until: 11)
  expect late.unheard(:idris).is_empty()
  expect late.board_at(5).quotes().map(quote => late.edge(quote)) == [-2, -2]
}

test "the harbor doesn't know news before it lands" {
  market = Market([gulls_rise])
  expect market.worth(:gull) == 80 and market.landed_news().is_empty()
  expect market.unheard(:idris).is_empty()
}

test "without news, no way of trading makes money" (presses: [Bool; 40]) {
  market = played([], List.filled_by(40, stop => stop).filter(stop => presses[stop]))
  for trade in market.trades {
    expect not trade.exchange.received.is_home() or trade.exchange.received.coins < 100
  }
}

test "nothing is on offer after the closing bell" {
  var market = played([], [])
  market.walk_on()
  expect market.is_closed() and market.offer() is none
}

// Works out a rate from the start of the day, with none of the market's own bookkeeping.
fn model_rate(market: Market, position: Int, takes: Currency, gives: Currency) -> Int {
  stall = Stall.all[position]
  delay = [2, 4, 6, 8, 10, 10, 8, 6, 4, 2][position]
  var worths = Map.of([takes, gives], currency => (currency, Int(opening_worth(currency))))
  var chalked_at = 0
  for item in market.news.sorted_by(it => it.lands) {
    if worths.has(item.currency) and Int(item.lands) + delay <= market.stop {
      worths[item.currency] = item.worth
      chalked_at = Int(item.lands) + delay
    }
  }

  var rate = (100 - stall.cut) * (worths.get(takes) else 0) / (worths.get(gives) else 1)
  for trade in market.trades {
    is_this_line = trade.stop % 10 == position and trade.exchange.paid.currency == takes
    if is_this_line and trade.stop >= chalked_at { rate = rate * 95 / 100 }
  }

  rate
}

fn expect_model_boards(news: [News], presses: [Bool; 40]) {
  for market in moments(news, presses) {
    for position, board in market.boards {
      for quote in board.quotes() {
        expect quote.rate == model_rate(market, position, quote.takes, quote.gives)
      }
    }
  }
}

test "every board follows from the news it has heard and the trades since" (
  number: DayNumber,
  presses: [Bool; 40],
) {
  expect_model_boards(Day(number).news, presses)
}

test "so does every board on a day of any news, in any order" (
  ships: List<Ship>,
  presses: [Bool; 40],
) {
  expect_model_boards(news_of(ships), presses)
}

test "a changer acts on all of the news that comes at one stop" {
  // Bram hears all three at stop 5, and ends up with Gulls at 0.90 and Moons at 1.50.
  moons_rise = News { lands: 1, currency: :moon, was: 125, worth: 150 }
  news: List<News> = [gulls_rise, moons_rise, News { ..gulls_rise, worth: 90 }]
  board = played(news, [], until: 5).board_at(1)
  expect (board.forward, board.back) == (165, 59)
}

test "a changer who has heard all the news goes by the harbor, and offers no bargain" (
  number: DayNumber,
  presses: [Bool; 40],
) {
  for market in moments(Day(number).news, presses) {
    for board in market.boards {
      if not market.unheard(board.stall).is_empty() { continue }
      expect board.first_worth == market.worth(board.stall.first)
      expect board.second_worth == market.worth(board.stall.second)
      expect board.quotes().all(quote => market.edge(quote) < 0)
    }
  }
}

expect visit_text(0) == "Orla, lap 1" and visit_text(9) == "Zeno, lap 1"
expect visit_text(10) == "Orla, lap 2" and visit_text(39) == "Zeno, lap 4"

test "the offer ahead is the next one that walking comes to, unless its board is rechalked first" (
  number: DayNumber,
  presses: [Bool; 40],
) {
  for market in moments(Day(number).news, presses) {
    var next = copy market
    while next.offer() is none and not next.is_closed() { next.walk_on() }
    ahead = market.offer_ahead()
    if market.has_traded_here() or next.stop == market.stop or next.is_closed() {
      expect ahead is none
    } else {
      expect ahead?.stop == next.stop
      if next.board_at(next.stop) == market.board_at(next.stop) {
        expect ahead?.exchange == next.offer()
      }
    }
  }
}
