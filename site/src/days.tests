test "every day can be won, and its news follows on from itself" (number: DayNumber) {
  day = Day(number)
  expect day.par >= 200 and day.news.size >= 9
  for i, item in day.news {
    earlier = day.news[..i].last_where(other => other.currency == item.currency)
    expect item.was == (earlier?.worth else opening_worth(item.currency))
    expect item.worth != item.was and item.currency != :sun
    expect i == 0 or day.news[i - 1].lands < item.lands
  }
}

expect Day(7) == Day(7) and Day(7).news != Day(8).news

test "stars need Suns, and a profit" {
  day = Day { number: 1, news: [], par: 200 }
  amounts = [99, 100, 101, 132, 133, 165, 166, 250]
  expect amounts.map(coins => day.stars(Purse { currency: :sun, coins }))
    == [0, 0, 1, 1, 2, 2, 3, 3]
  expect day.stars(Purse { currency: :moon, coins: 900 }) == 0
}
