// The money changers and the boards that they keep.
import ./coins { Currency, Rate }

pub const stall_count = 10

// The stalls, clockwise from the harbor. Each pair of currencies has one stall, and neighbors
// always share a currency. `cut` is the changer's fee, in percent.
pub table Stall | changer: Str | first: Currency | second: Currency | cut: Int {
  orla          | "Orla"       | :sun            | :moon            | 2
  bram          | "Bram"       | :moon           | :gull            | 1
  yusra         | "Yusra"      | :gull           | :fern            | 2
  tobit         | "Tobit"      | :fern           | :ember           | 1
  nell          | "Nell"       | :ember          | :sun             | 3
  idris         | "Idris"      | :sun            | :gull            | 2
  petra         | "Petra"      | :gull           | :ember           | 3
  kofi          | "Kofi"       | :ember          | :moon            | 1
  marit         | "Marit"      | :moon           | :fern            | 2
  zeno          | "Zeno"       | :fern           | :sun             | 3
}

claim every a: Currency {
  every b: Currency {
    a == b or any stall: Stall { stall.swaps(a) == b }
  }
}

// What this stall gives for a currency, if it takes that one at all.
pub fn Stall.swaps(self, currency: Currency) -> Currency? {
  claim every other: Currency {
    (result == other)
      == ((currency, other) == (@first, @second) or (other, currency) == (@first, @second))
  }

  claim result != currency

  if currency == @first { @second } else if currency == @second { @first } else { none }
}

// Stalls next to the harbor are 1 away, and the two across the square are 5 away.
pub fn Stall.distance(self) -> Int { min(Int(self) + 1, stall_count - Int(self)) }

// What a hundred coins of a currency are worth in Suns.
pub type Worth = Int where 65 <= it <= 155

pub table opening_worth(currency: Currency) -> Worth {
  :sun   => 100
  :moon  => 125
  :gull  => 80
  :fern  => 92
  :ember => 112
}

// One line of a board.
pub type Quote {
  pub readonly takes: Currency,
  pub readonly gives: Currency,
  pub readonly rate: Rate,
}

pub type Board {
  pub readonly stall: Stall,
  // What the changer believes the stall's two currencies are worth.
  pub readonly first_worth: Worth,
  pub readonly second_worth: Worth,
  // The rates from the first currency to the second, and back.
  pub readonly forward: Rate,
  pub readonly back: Rate,
}
  // A changer never knowingly overpays, so every profit comes from news that hasn't arrived.
  claim @forward * @second_worth < 100 * @first_worth
  claim @back * @first_worth < 100 * @second_worth

// Whether both lines are the fair rate by what the changer believes, less the cut, and rounded
// down.
pub spec fn Board.is_fresh(self) -> Bool {
  kept = 100 - @stall.cut
  0 <= kept * @first_worth - @forward * @second_worth < @second_worth
    and 0 <= kept * @second_worth - @back * @first_worth < @first_worth
}

// Whether this is the board `before`, with 5% off its rate for `taken` and nothing else changed.
pub spec fn Board.is_marked_down(self, before: Board, taken: Currency) -> Bool {
  (used, was, other, other_was) = if taken == @stall.first {
    (@forward, before.forward, @back, before.back)
  } else {
    (@back, before.back, @forward, before.forward)
  }

  0 <= 95 * was - 100 * used < 100
    and other == other_was
    and @stall == before.stall
    and @first_worth == before.first_worth
    and @second_worth == before.second_worth
}

pub fn Board.new(stall: Stall) -> Board {
  claim result.stall == stall and result.is_fresh()
  claim result.first_worth == opening_worth(stall.first)
  claim result.second_worth == opening_worth(stall.second)

  chalk(stall, opening_worth(stall.first), opening_worth(stall.second))
}

fn chalk(stall: Stall, first_worth: Worth, second_worth: Worth) -> Board {
  kept = 100 - stall.cut
  forward = kept * first_worth / second_worth
  back = kept * second_worth / first_worth
  Board { stall, first_worth, second_worth, forward, back }
}

pub fn Board.quotes(self) -> List<Quote> {
  claim result.map(it => (it.takes, it.gives, it.rate))
    == [(@stall.first, @stall.second, @forward), (@stall.second, @stall.first, @back)]

  [
    Quote { takes: @stall.first, gives: @stall.second, rate: @forward },
    Quote { takes: @stall.second, gives: @stall.first, rate: @back },
  ]
}

pub fn Board.quote(self, held: Currency) -> Quote? {
  claim result?.gives == @stall.swaps(held)
  claim if result is some(quote) { quote.takes == held and @quotes().has(quote) }

  if held == @stall.first {
    Quote { takes: held, gives: @stall.second, rate: @forward }
  } else if held == @stall.second {
    Quote { takes: held, gives: @stall.first, rate: @back }
  } else {
    none
  }
}

// A changer who has just taken a purse of `taken` offers about 5% less for the next one.
pub fn Board.mark_down(edit self, taken: Currency) {
  claim @is_marked_down(old self, taken)

  if taken == @stall.first { @forward = @forward * 95 / 100 } else { @back = @back * 95 / 100 }
}

// News of either of the stall's currencies has the changer wipe the board and chalk it afresh.
pub fn Board.hear(edit self, currency: Currency, worth: Worth) {
  claim @stall == old @stall
  claim if @stall.swaps(currency) is none { self == old self } else { @is_fresh() }
  claim @first_worth == if currency == @stall.first { worth } else { old @first_worth }
  claim @second_worth == if currency == @stall.second { worth } else { old @second_worth }

  if currency == @stall.first {
    self = chalk(@stall, worth, @second_worth)
  } else if currency == @stall.second {
    self = chalk(@stall, @first_worth, worth)
  }
}

// Swapping there and back on one board always loses, whatever the changer has heard.
pub proof fn no_free_round_trip(board: Board) { claim board.forward * board.back < 100 * 100 }
