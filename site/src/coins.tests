test "an exchange rounds down to whole coins, and says what it shaved" {
  made = exchange(Purse { currency: :moon, coins: 137 }, 127, :gull) else panic("no exchange")
  expect made.received == Purse { currency: :gull, coins: 173 }
  expect made.shaved == 99
  expect made.sum_text() == "137 × 1.27 = 173.99"
}

test "a purse is never traded for nothing" {
  last_coin = Purse { currency: :fern, coins: 1 }
  expect exchange(last_coin, 99, :sun) is none
  expect exchange(last_coin, 100, :sun)?.received == Purse { currency: :sun, coins: 1 }
}

expect Purse { currency: :gull, coins: 1 }.text() == "1 Gull"
expect Purse { currency: :sun, coins: 1200 }.text() == "1,200 Suns"
expect decimal(5) == "0.05" and decimal(120_400) == "1,204.00"
expect signed(12) == "+12" and signed(-3) == "−3" and signed(0) == "±0"
