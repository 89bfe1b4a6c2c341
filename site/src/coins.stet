// The five currencies, and the sum that turns one purse into another.

pub table Currency | singular: Str | plural: Str {
  sun              | "Sun"         | "Suns"
  moon             | "Moon"        | "Moons"
  gull             | "Gull"        | "Gulls"
  fern             | "Fern"        | "Ferns"
  ember            | "Ember"       | "Embers"
}

pub fn Currency.noun(self, coins: Int) -> Text {
  if coins.abs() == 1 { @singular } else { @plural }
}

// A purse holds whole coins of one currency, and is never empty.
pub data Purse { currency: Currency, coins: Int } where coins >= 1

pub const opening_purse = Purse { currency: :sun, coins: 100 }

pub fn Purse.is_home(self) -> Bool {
  claim result == (@currency == :sun)

  @currency == opening_purse.currency
}

// What a purse counts for at the bell, where nothing is converted.
pub fn Purse.score(self) -> Int {
  claim result == if @currency == :sun { @coins } else { 0 }

  if @is_home() { @coins } else { 0 }
}

pub fn Purse.text(self) -> Text { "{@coins.with_commas()} {@currency.noun(@coins)}" }

// What one coin fetches, in hundredths of another. A board shows both decimals, so the rate that
// people read is the whole of the rate that's used.
pub type Rate = Int where it >= 0

// A whole purse changed at one rate. The changer keeps the fraction of a coin that's left over,
// and `shaved` is that fraction in hundredths.
pub type Exchange {
  pub readonly paid: Purse,
  pub readonly rate: Rate,
  pub readonly received: Purse,
  pub readonly shaved: Int,
}
  claim @paid.coins * @rate == @received.coins * 100 + @shaved
  claim 0 <= @shaved < 100

// This is none if the purse wouldn't fetch even one coin.
pub fn exchange(purse: Purse, rate: Rate, wanted: Currency) -> Exchange? {
  claim (result is none) == (purse.coins * rate < 100)
  claim if result is some(made) {
    made.paid == purse and made.rate == rate and made.received.currency == wanted
  }

  hundredths = purse.coins * rate
  if hundredths < 100 { return none }
  received = Purse { currency: wanted, coins: hundredths / 100 }
  Exchange { paid: purse, rate, received, shaved: hundredths % 100 }
}

// The sum before rounding, such as "137 × 1.27 = 173.99".
pub fn Exchange.sum_text(self) -> Text {
  "{@paid.coins.with_commas()} × {decimal(@rate)} = {decimal(@paid.coins * @rate)}"
}

pub fn decimal(hundredths: Int) -> Text {
  require hundredths >= 0

  "{(hundredths / 100).with_commas()}.{(hundredths % 100).zero_pad(2)}"
}

pub fn signed(number: Int) -> Text {
  sign = if number > 0 { "+" } else if number < 0 { "−" } else { "±" }
  "{sign}{number.abs().with_commas()}"
}
