// The walk in real time. The market moves a whole stop at a time, and this fills in between.
import json { Json }
import ./coins { Exchange }
import ./market { Market, Stop, Trade, closing_stop }
import ./news { News }
import ./replay { is_reachable, replay, trade_stops }
import ./rewind { is_where_they_stood, rewind }

pub table Pace | label: Str | seconds_per_stop: F64 | hint: Str {
  browse       | "Browse"   | 1.6                   | "You wait at each stall, for as long as you like."
  stroll       | "Stroll"   | 3.2                   | "You pass a stall in about three seconds."
  brisk        | "Brisk"    | 1.8                   | "You pass a stall in under two seconds."
}

pub Pace is Json

// Each stop begins with open ground, where a press does nothing. That catches a press that was
// meant for the stall before, and gives time to read a board that has just been rechalked.
pub const open_ground = 0.3

// The walker is level with the middle of the stall here.
pub const counter = 0.65

const hurried_seconds_per_stop = 0.5

// A stutter shouldn't cost the player an offer, so a longer gap counts as this many seconds.
pub const longest_frame = 0.1

// What has come of a press of Go and trade. Each case holds the trade as it was shown at the press.
pub type Errand =
  // There's been no press, or the last one is over.
  | idle
  // The walker is hurrying to make this trade.
  | going(Trade)
  // That stall's board has shown another rate since, so the walker will get there without trading.
  | spent(Trade)
  // The walker got there without trading, and hasn't yet traded by hand or left.
  | missed(Trade)

// The trade that the walker is on the way to, whether or not it will be made.
pub fn Errand.ahead(self) -> Trade? {
  match self {
    :going(trade) | :spent(trade) => trade
    :idle | :missed(_) => none
  }
}

fn Errand.at_next_stop(self, market: Market) -> Errand {
  match self {
    :going(trade) if market.offer_at(trade.stop) != trade.exchange => :spent(trade)
    :missed(_) => :idle
    else => self
  }
}

pub type Stroll {
  pub readonly market: Market,
  // How much of this stop has passed, from 0 to 1.
  pub readonly stride: F64 = 0.0,
  // After Walk on, the walker hurries until alongside this stop.
  walk_on_to: Stop? = none,
  pub readonly errand: Errand = :idle,
}
  // Even a walk that was brought back is one that the rules allow.
  claim is_reachable(@market)
  // The page can change its market only by a method of Stroll. Any of them, even one that's added
  // later, trades alongside a stall, moves on to the next stop's open ground, or leaves it alone.
  claim every method {
    identical(@market, old @market)
      or (old @is_alongside() and @market.is_one_trade_after(old @market))
      or (not @is_alongside() and @market.is_one_stop_after(old @market))
  }
  // So an offer that can be taken is never swapped for another under the player's finger.
  claim every method {
    if @is_alongside() and @market.offer() is some(offer) { old @market.offer() == offer }
  }
  // An errand hurries to a stall that takes the purse, and passes none that does.
  claim if @errand.ahead() is some(it) {
    @hurry_to() == it.stop
      and it.stop < closing_stop
      and @market.takes_the_purse(it.stop)
      and every stop in @market.stop..it.stop { not @market.takes_the_purse(stop) }
  }
  // That stall's one deal is still to be made.
  claim if @errand.ahead() is some(it) {
    every trade in @market.trades { trade.stop < it.stop }
  }
  // An errand takes the place of any Walk on, so calling it off leaves no hurry.
  claim @errand.ahead() is none or @walk_on_to is none
  // It begins only alongside a stall, as the offer that's ahead there, and is never altered.
  claim every method {
    @errand.ahead() is none
      or @errand.ahead() == old @errand.ahead()
      or (old @errand.ahead() is none
        and old @is_alongside()
        and @errand.ahead() == old @market.offer_ahead())
  }
  // Any trade ends it, so one press can't make two.
  claim every method { @market.trades == old @market.trades or @errand is :idle }
  // Until it's spent, its offer is the one on that stall's board.
  claim if @errand is :going(it) { @market.offer_at(it.stop) == it.exchange }
  // Once the card has said that it won't trade, it says so for as long as the errand lasts.
  claim every method {
    if old @errand is :spent(_) { @errand is not :going(_) }
  }
  // The card says that no trade was made only at that stall, and only while it's true.
  claim if @errand is :missed(it) { it.stop == @market.stop and not @market.has_traded_here() }

pub fn Stroll.new(news: [News]) -> Stroll {
  claim identical(result.market, Market(news)) and not result.is_alongside()

  Stroll { market: Market(news) }
}

pub fn Stroll.is_alongside(self) -> Bool {
  claim if result { @stride > 0.0 }
  claim if @stride >= counter { result == not @market.is_closed() }

  @stride >= open_ground and not @market.is_closed()
}

// The time of day, in stops.
pub fn Stroll.time(self) -> F64 { F64(@market.stop) + @stride }

// At a browsing pace, the walker waits at every stall until told to walk on.
pub fn Stroll.is_waiting(self, pace: Pace) -> Bool {
  pace == :browse and @stride >= counter and not @is_hurrying()
}

fn Stroll.hurry_to(self) -> Stop? { @errand.ahead()?.stop else @walk_on_to }

fn Stroll.is_hurrying(self) -> Bool {
  goal = @hurry_to() else return false
  goal > @market.stop or (goal == @market.stop and not @is_alongside())
}

pub fn Stroll.advance(edit self, seconds: F64, pace: Pace) {
  claim @market.purse == old @market.purse and @market.trades == old @market.trades
  claim @errand.ahead() == old @errand.ahead()

  // An errand is spent by another rate on its board, and by nothing else.
  claim if @errand.ahead() is some(it) {
    (@errand is :spent(_)) == (old @errand is :spent(_) or @market.offer_at(it.stop) != it.exchange)
  }

  // However long a frame takes, it moves on by one stop at most, to the start of the open ground.
  // No board changes within a stop.
  claim identical(@market, old @market)
    or (@market.is_one_stop_after(old @market) and @stride == 0.0)

  // A frame that's no longer than the page allows can't carry the walker past a counter unseen.
  claim if @market.stop != old @market.stop { old @stride >= counter or seconds > longest_frame }

  // The walk stands still only at the bell, or while a browser waits at a counter.
  spec is_told_to_go_on = old @hurry_to() is some(goal) and goal > old @market.stop
  spec stands_still =
    old @market.is_closed() or (pace == :browse and old @stride >= counter and not is_told_to_go_on)
  claim if stands_still { identical(self, old self) }
  claim if not stands_still and 0.001 <= seconds <= longest_frame and 0.0 <= old @stride <= 1.0 {
    @market.stop == old @market.stop + 1 or @stride > old @stride
  }

  if @market.is_closed() or @is_waiting(pace) { return }
  @stride += seconds
    / (if @is_hurrying() { hurried_seconds_per_stop } else { pace.seconds_per_stop })
  if @stride >= 1.0 {
    @market.walk_on()
    @stride = 0.0
    @errand = @errand.at_next_stop(@market)
  }

  if not @is_hurrying() { @walk_on_to = none }
}

// Hurries to the next stall. From open ground that's the one just ahead, so it can't be missed.
pub fn Stroll.hurry(edit self) {
  claim identical(@market, old @market)
  claim if old @errand.ahead() is not none { identical(self, old self) }

  if @errand.ahead() is not none { return }
  @walk_on_to = @market.stop + (if @is_alongside() { 1 } else { 0 })
}

pub fn Stroll.press(edit self, shown: Exchange) -> Bool {
  claim result == (old @is_alongside() and old @market.offer() == shown)
  claim if result {
    @market.is_one_trade_after(old @market) and @stride == old @stride
  } else {
    identical(self, old self)
  }

  if not (@is_alongside() and @market.accept(shown)) { return false }
  @errand = :idle
  true
}

pub fn Stroll.can_go(self) -> Bool {
  @errand.ahead() is none and @is_alongside() and @market.offer_ahead() is not none
}

// Sets off to make the trade that the player was shown, provided that it's still the one ahead.
pub fn Stroll.go(edit self, shown: Trade) {
  spec sets_off =
    old @errand.ahead() is none and old @is_alongside() and old @market.offer_ahead() == shown
  claim if sets_off { @errand == :going(shown) } else { identical(self, old self) }
  claim identical(@market, old @market) and identical(@stride, old @stride)

  if not @can_go() or @market.offer_ahead() != shown { return }
  @errand = :going(shown)
  @walk_on_to = none
}

// Ends the errand if the walker has come alongside its stall, and returns the trade if it's made.
// There's none if the rate changed on the way, even if it has changed back.
pub fn Stroll.finish_errand(edit self) -> Exchange? {
  spec is_there = old @errand.ahead()?.stop == old @market.stop and old @is_alongside()
  claim if is_there {
    @errand.ahead() is none and not @is_hurrying()
  } else {
    identical(self, old self)
  }

  claim identical(@stride, old @stride)

  // A spent errand never trades, as the card has said.
  claim (result is not none)
    == (is_there and old @errand is :going(it) and old @market.offer() == it.exchange)

  // The player never gets a stall, a rate or a purse other than those that they pressed for.
  claim if result is some(made) {
    old @errand.ahead() == Trade { stop: @market.stop, exchange: made }
      and @market.is_one_trade_after(old @market)
  } else {
    identical(@market, old @market)
  }

  planned = try @errand.ahead()
  if @market.stop != planned.stop or not @is_alongside() { return none }
  if @errand is :going(_) and @press(planned.exchange) { return planned.exchange }
  @errand = :missed(planned)
  none
}

pub fn Stroll.call_off_errand(edit self) {
  claim @errand.ahead() is none and identical(@market, old @market)

  if @errand.ahead() is not none { @errand = :idle }
}

// How far a walk has got. With the day's news, this is all that it takes to bring it back.
pub data Progress { traded_at: List<Stop>, stop: Stop, is_alongside: Bool }
pub Progress is Json

pub fn Stroll.progress(self) -> Progress {
  Progress { traded_at: trade_stops(@market), stop: @market.stop, is_alongside: @is_alongside() }
}

// This is none if no walk could have got there by the rules. The walker is put at the start of the
// stall or the open ground, so that no time is lost.
pub fn bring_back(news: [News], progress: Progress) -> Stroll? {
  claim if result is some(back) { back.market.news == news and back.progress() == progress }

  // A walk comes back with the same purse, boards, news and trades. It's refused only if it has a
  // trade at a stall that the walker hasn't got to.
  claim every left: Stroll {
    if left.market.news == news and left.progress() == progress {
      result?.market == left.market
        or (result is none and left.market.has_traded_here() and not left.is_alongside())
    }
  }

  market = try replay(news, progress.traded_at, progress.stop)
  back = Stroll { market, stride: if progress.is_alongside { open_ground } else { 0.0 } }
  if back.is_alongside() != progress.is_alongside { return none }
  if back.market.has_traded_here() and not back.is_alongside() { return none }
  back
}

// Whether its trades were made by hand or on errands, a walk has the same market. The receipt, the
// turning points and the stars are all worked out from that.
pub proof fn same_trades_same_market(one: Stroll, another: Stroll) {
  require one.market.news == another.market.news and one.market.stop == another.market.stop
  require trade_stops(one.market) == trade_stops(another.market)
  claim if replay(one.market.news, trade_stops(one.market), one.market.stop) returns _ {
    one.market == another.market
  }
}

// The walk as it was on coming alongside the stall at `stop`, before any deal there.
pub fn Stroll.rewound(self, stop: Stop) -> Stroll {
  claim result.market.stop == stop and is_where_they_stood(result.market, @market)
  claim result.is_alongside() == (stop < closing_stop)

  Stroll { market: rewind(@market, stop), stride: open_ground }
}
