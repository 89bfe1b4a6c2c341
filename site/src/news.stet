// News from the harbor. Time is counted in stops, and a stop is how long the player takes to pass
// one stall.
import ./coins { Currency }
import ./stalls { Stall, Worth }

// Runners carry the news both ways around the square, at half the player's pace.
pub const stops_per_stall = 2

// At the stop `lands`, a ship brings word that a currency has a new worth.
pub data News { key lands: u8, currency: Currency, was: Worth, worth: Worth, headline: Text = "" }

pub fn News.is_rise(self) -> Bool { @worth > @was }

// The stop at which a runner gets to this stall.
pub fn News.reaches(self, stall: Stall) -> Int {
  claim result > @lands

  // These are the delays for each stall, clockwise from the harbor.
  claim result - @lands == [2, 4, 6, 8, 10, 10, 8, 6, 4, 2][Int(stall)]

  Int(@lands) + stops_per_stall * stall.distance()
}

pub fn News.concerns(self, stall: Stall) -> Bool {
  claim result == (stall.swaps(@currency) is not none)

  stall.first == @currency or stall.second == @currency
}

// Whether the harbor knows something that this stall should, and doesn't yet.
pub fn News.is_on_its_way(self, stall: Stall, stop: Int) -> Bool {
  @concerns(stall) and @lands <= stop < @reaches(stall)
}
