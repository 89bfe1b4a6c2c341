// The walk in real time. The market moves a whole stop at a time, and this fills in between.
import json { Json }
import ./coins { Exchange }
import ./market { Market, Stop, Trade, closing_stop }
import ./news { News }
import ./replay { is_reachable, is_where_they_stood, replay, rewind, trade_stops }

pub table Pace | label: Str | seconds_per_stop: F64 | hint: Str {
  browse       | "Browse"   | 1.6                   | "You wait at each stall, for as long as you like."
  stroll       | "Stroll"   | 3.2                   | "You pass a stall in about three seconds."
  brisk        | "Brisk"    | 1.8                   | "You pass a stall in under two seconds."
}

pub Pace is Json

// Each stop begins with open ground, where a press does nothing. That catches a press that was
// meant for the stall before, and gives time to read a board that has just been rechalked.
pub const open_ground = 0.3

// The walker is level with the middle of the stall here.
pub const counter = 0.65

const hurried_seconds_per_stop = 0.5

// A stutter shouldn't cost the player an offer, so a longer gap counts as this many seconds.
pub const longest_frame = 0.1

pub type Stroll {
  pub readonly market: Market,
  // How much of this stop has passed, from 0 to 1.
  pub readonly stride: F64 = 0.0,
  // The walker hurries until alongside this stop.
  hurry_to: Int = -1,
  // The trade that Go and trade is on its way to make, just as it was shown at the press.
  pub readonly errand: Trade? = none,
  // Whether that stall's board has shown any other rate for the purse since the press.
  has_rate_changed: Bool = false,
  // The latest errand that got to its stall and made no trade.
  pub readonly missed: Trade? = none,
}
  // Even a walk that was brought back is one that the rules allow.
  claim is_reachable(@market)
  // The page can change its market only by a method of Stroll. Any of them, even one that's added
  // later, trades alongside a stall, moves on to the next stop's open ground, or leaves it alone.
  claim every method {
    identical(@market, old @market)
      or (old @is_alongside() and @market.is_one_trade_after(old @market))
      or (not @is_alongside() and @market.is_one_stop_after(old @market))
  }
  // So an offer that can be taken is never swapped for another under the player's finger.
  claim every method {
    if @is_alongside() and @market.offer() is some(offer) { old @market.offer() == offer }
  }
  // An errand hurries to a stall that takes the purse, and passes none that does.
  claim if @errand is some(it) {
    @hurry_to == it.stop
      and it.stop < closing_stop
      and @market.takes_the_purse(it.stop)
      and every stop in @market.stop..it.stop { not @market.takes_the_purse(stop) }
  }
  // It begins only alongside a stall, as the offer that's ahead there, and is never altered.
  claim every method {
    @errand is none
      or @errand == old @errand
      or (old @errand is none and old @is_alongside() and @errand == old @market.offer_ahead())
  }
  // Any trade ends it, so one press can't make two.
  claim every method { @market.trades == old @market.trades or @errand is none }
  // Until it's spent, its offer is the one on that stall's board.
  claim if @errand is some(it) {
    @is_errand_spent() or @market.offer_at(it.stop) == it.exchange
  }
  // Once the card has said that it won't trade, it says so for as long as the errand lasts.
  claim every method {
    if old @is_errand_spent() and @errand is not none { @is_errand_spent() }
  }

pub fn Stroll.new(news: [News]) -> Stroll {
  claim identical(result.market, Market(news)) and not result.is_alongside()

  Stroll { market: Market(news) }
}

pub fn Stroll.is_alongside(self) -> Bool {
  claim if result { @stride > 0.0 }
  claim if @stride >= counter { result == not @market.is_closed() }

  @stride >= open_ground and not @market.is_closed()
}

// The time of day, in stops.
pub fn Stroll.time(self) -> F64 { F64(@market.stop) + @stride }

// At a browsing pace, the walker waits at every stall until told to walk on.
pub fn Stroll.is_waiting(self, pace: Pace) -> Bool {
  pace == :browse and @stride >= counter and @hurry_to <= @market.stop
}

pub fn Stroll.advance(edit self, seconds: F64, pace: Pace) {
  claim @market.purse == old @market.purse and @market.trades == old @market.trades
  claim @errand == old @errand

  // An errand is spent by another rate on its board, and by nothing else.
  claim if @errand is some(it) {
    @is_errand_spent() == (old @is_errand_spent() or @market.offer_at(it.stop) != it.exchange)
  }

  // However long a frame takes, it moves on by one stop at most, to the start of the open ground.
  // No board changes within a stop.
  claim identical(@market, old @market)
    or (@market.is_one_stop_after(old @market) and @stride == 0.0)

  // A frame that's no longer than the page allows can't carry the walker past a counter unseen.
  claim if @market.stop != old @market.stop { old @stride >= counter or seconds > longest_frame }

  // The walk stands still only at the bell, or while a browser waits at a counter.
  spec stands_still = old @market.is_closed()
    or (pace == :browse and old @stride >= counter and old @hurry_to <= old @market.stop)
  claim if stands_still { identical(self, old self) }
  claim if not stands_still and 0.001 <= seconds <= longest_frame and 0.0 <= old @stride <= 1.0 {
    @market.stop == old @market.stop + 1 or @stride > old @stride
  }

  if @market.is_closed() or @is_waiting(pace) { return }
  @stride += seconds / @seconds_per_stop(pace)
  if @stride >= 1.0 {
    @market.walk_on()
    @stride = 0.0
    if @errand is some(it) and @market.offer_at(it.stop) != it.exchange { @has_rate_changed = true }
  }
}

fn Stroll.seconds_per_stop(self, pace: Pace) -> F64 {
  is_hurrying = @hurry_to > @market.stop or (@hurry_to == @market.stop and not @is_alongside())
  if is_hurrying { hurried_seconds_per_stop } else { pace.seconds_per_stop }
}

// Hurries to the next stall. From open ground that's the one just ahead, so it can't be missed.
pub fn Stroll.hurry(edit self) {
  claim identical(@market, old @market)
  claim if old @errand is not none { identical(self, old self) }

  if @errand is not none { return }
  @hurry_to = @market.stop + (if @is_alongside() { 1 } else { 0 })
}

pub fn Stroll.press(edit self, shown: Exchange) -> Bool {
  claim result == (old @is_alongside() and old @market.offer() == shown)
  claim if result { @market.purse == shown.received } else { identical(self, old self) }
  claim if result {
    @market.is_one_trade_after(old @market) and @stride == old @stride
  }

  if not (@is_alongside() and @market.accept(shown)) { return false }
  @errand = none
  true
}

pub fn Stroll.can_go(self) -> Bool {
  @errand is none and @is_alongside() and @market.offer_ahead() is not none
}

// Sets off to make the trade that the player was shown, provided that it's still the one ahead.
pub fn Stroll.go(edit self, shown: Trade) {
  spec sets_off = old @errand is none and old @is_alongside() and old @market.offer_ahead() == shown
  claim if sets_off {
    @errand == shown and not @is_errand_spent()
  } else {
    identical(self, old self)
  }

  claim identical(@market, old @market) and identical(@stride, old @stride)

  if not @can_go() or @market.offer_ahead() != shown { return }
  @errand = shown
  @has_rate_changed = false
  @hurry_to = shown.stop
}

// Whether the errand will end without a trade. The card says so just when this is true.
pub fn Stroll.is_errand_spent(self) -> Bool { @errand is not none and @has_rate_changed }

// Ends the errand if the walker has come alongside its stall, and returns the trade if it's made.
// There's none if the rate changed on the way, even if it has changed back.
pub fn Stroll.finish_errand(edit self) -> Exchange? {
  spec is_there = old @errand?.stop == old @market.stop and old @is_alongside()
  claim if is_there { @errand is none } else { identical(self, old self) }
  claim (result is not none)
    == (is_there and not old @is_errand_spent() and old @market.offer() == old @errand?.exchange)
  claim identical(@stride, old @stride) and @hurry_to == old @hurry_to

  // The card's word is kept.
  claim if old @is_errand_spent() { result is none }

  // The player never gets a stall, a rate or a purse other than those that they pressed for.
  claim if result is some(made) {
    old @errand == Trade { stop: @market.stop, exchange: made }
      and @market.is_one_trade_after(old @market)
      and @market.purse == made.received
  } else {
    identical(@market, old @market)
  }

  planned = copy try @errand
  if @market.stop != planned.stop or not @is_alongside() { return none }
  if not @is_errand_spent() and @press(planned.exchange) { return planned.exchange }
  @errand = none
  @missed = planned
  none
}

pub fn Stroll.call_off_errand(edit self) {
  claim @errand is none and identical(@market, old @market)

  if @errand is none { return }
  @errand = none
  @hurry_to = -1
}

// How far a walk has got. With the day's news, this is all that it takes to bring it back.
pub data Progress { traded_at: List<Stop>, stop: Stop, is_alongside: Bool }
pub Progress is Json

pub fn Stroll.progress(self) -> Progress {
  Progress { traded_at: trade_stops(@market), stop: @market.stop, is_alongside: @is_alongside() }
}

// This is none if no walk could have got there by the rules. The walker is put at the start of the
// stall or the open ground, so that no time is lost.
pub fn bring_back(news: [News], progress: Progress) -> Stroll? {
  claim if result is some(back) { back.market.news == news and back.progress() == progress }

  // A walk comes back with the same purse, boards, news and trades. It's refused only if it has a
  // trade at a stall that the walker hasn't got to.
  claim every left: Stroll {
    if left.market.news == news and left.progress() == progress {
      result?.market == left.market
        or (result is none and left.market.has_traded_here() and not left.is_alongside())
    }
  }

  market = try replay(news, progress.traded_at, progress.stop)
  back = Stroll { market, stride: if progress.is_alongside { open_ground } else { 0.0 } }
  if back.is_alongside() != progress.is_alongside { return none }
  if back.market.has_traded_here() and not back.is_alongside() { return none }
  back
}

// Whether its trades were made by hand or on errands, a walk has the same market. The receipt, the
// turning points and the stars are all worked out from that.
pub proof fn same_trades_same_market(one: Stroll, another: Stroll) {
  require one.market.news == another.market.news and one.market.stop == another.market.stop
  require trade_stops(one.market) == trade_stops(another.market)
  claim if replay(one.market.news, trade_stops(one.market), one.market.stop) returns _ {
    one.market == another.market
  }
}

// The walk as it was on coming alongside the stall at `stop`, before any deal there.
pub fn Stroll.rewound(self, stop: Stop) -> Stroll {
  claim result.market.stop == stop and is_where_they_stood(result.market, @market)
  claim result.is_alongside() == (stop < closing_stop)

  Stroll { market: rewind(@market, stop), stride: open_ground }
}
