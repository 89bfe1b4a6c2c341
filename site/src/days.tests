test "every day can be won, and its news follows on from itself" (number: DayNumber) {
  day = Day(number)
  expect day.par >= 200 and day.news.size >= 9
  for i, item in day.news {
    earlier = day.news[..i].last_where(other => other.currency == item.currency)
    expect item.was == (earlier?.worth else opening_worth(item.currency))
    expect item.worth != item.was and item.currency != :sun
    expect [0, 1, 2].any(
      turn => item.headline == headlines.about(item.currency, item.worth > item.was, Size(turn))
    )
    expect i == 0 or day.news[i - 1].lands < item.lands
  }
}

expect Day(7) == Day(7) and Day(7).news != Day(8).news

fn outline(number: DayNumber) -> (Int, Text) {
  day = Day(number)
  (day.par, day.news.map(it => "{it.lands} {it.currency.name} {it.worth}").join(", "))
}

// People have links to these days, and results saved for them. test/every_day.stet pins the rest.
test outline {
  1    => (207, "1 ember 135, 4 fern 107, 7 gull 94, 10 moon 100, 13 ember 109, 16 gull 115, 20 ember 131, 23 fern 90, 27 gull 146, 30 fern 77, 33 gull 123")
  2    => (209, "1 ember 143, 4 gull 66, 7 fern 111, 11 gull 77, 15 ember 112, 18 moon 102, 21 gull 94, 24 ember 138, 28 fern 89, 31 ember 114")
  12   => (254, "1 ember 142, 4 fern 117, 8 gull 96, 12 fern 96, 15 ember 118, 18 gull 114, 21 fern 75, 24 moon 148, 27 gull 89, 30 fern 87, 33 moon 116")
  9999 => (202, "1 fern 117, 4 moon 145, 7 gull 101, 10 ember 137, 13 fern 139, 17 moon 120, 21 ember 115, 25 gull 124, 28 moon 150, 32 gull 152")
}

expect Day(9998).next() == 9999 and Day(9999).next() is none

test "stars need Suns, and a profit" {
  day = Day { number: 1, news: [], par: 200 }
  amounts = [99, 100, 101, 132, 133, 165, 166, 250]
  expect amounts.map(coins => day.stars(Purse { currency: :sun, coins }))
    == [0, 0, 1, 1, 2, 2, 3, 3]
  expect day.stars(Purse { currency: :moon, coins: 900 }) == 0
}
