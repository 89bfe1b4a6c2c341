// One day at the market. Nothing outside this file can change a board or the purse, and in here
// only `accept` and `walk_on` do.
import ./coins { Currency, Exchange, Purse, exchange, opening_purse }
import ./news { News }
import ./stalls { Board, Quote, Stall, Worth, opening_worth, stall_count }

pub const lap_count = 4
pub const closing_stop = lap_count * stall_count

pub type Stop = Int where 0 <= it <= closing_stop

pub data Trade { key stop: Stop, exchange: Exchange }

pub fn stall_at(stop: Stop) -> Stall {
  claim Int(result) == stop % Stall.all.size

  Stall.all[stop % stall_count]
}

// Laps are counted from 1, and the bell rings on the last.
pub fn lap_at(stop: Stop) -> Int { min(stop / stall_count + 1, lap_count) }

// Each changer is visited four times, so it takes the lap to name a stop, as in "Nell, lap 2".
pub fn visit_text(stop: Stop) -> Text { "{stall_at(stop).changer}, lap {lap_at(stop)}" }

// Whether each trade paid exactly the purse that the one before it left.
pub spec fn is_unbroken(trades: [Trade]) -> Bool {
  every i in 0..trades.size { trades[i].exchange.paid == purse_before(trades, i) }
}

pub spec fn purse_before(trades: [Trade], count: Int) -> Purse {
  if count == 0 { opening_purse } else { trades[count - 1].exchange.received }
}

pub type Market {
  // All of the day's news, including what hasn't landed yet.
  pub readonly news: List<News>,
  pub readonly boards: List<Board>,
  pub readonly stop: Stop = 0,
  pub readonly purse: Purse = opening_purse,
  pub readonly trades: List<Trade> = [],
}
  claim @boards.size == stall_count
  claim every i in 0..stall_count { @boards[i].stall == Stall.all[i] }
  // No coin comes or goes except by a trade that's on record.
  claim is_unbroken(@trades) and @purse == purse_before(@trades, @trades.size)
  // A changer makes one deal a visit.
  claim every trade in @trades { trade.stop <= @stop and trade.stop < closing_stop }
  claim every later in 0..@trades.size {
    every earlier in 0..later { @trades[earlier].stop < @trades[later].stop }
  }
  // Any method, even one that's added later, makes one trade, moves on one stop, or does nothing.
  claim every method {
    identical(self, old self) or @is_one_trade_after(old self) or @is_one_stop_after(old self)
  }

// Whether the player took the offer that `before` had. That changer marks down the rate that was
// taken, and nobody else touches a board.
pub spec fn Market.is_one_trade_after(self, before: Market) -> Bool {
  offer = before.offer() else return false
  @stop == before.stop
    and @news == before.news
    and @purse == offer.received
    and @trades == before.trades + [Trade { stop: @stop, exchange: offer }]
    and every i in 0..stall_count {
      if i == @stop % stall_count {
        @boards[i].is_marked_down(before.boards[i], offer.paid.currency)
      } else {
        @boards[i] == before.boards[i]
      }
    }
}

// Whether the player walked on by one stall, and each changer acted on the news that came then.
pub spec fn Market.is_one_stop_after(self, before: Market) -> Bool {
  @stop == before.stop + 1
    and @news == before.news
    and @purse == before.purse
    and @trades == before.trades
    and every i in 0..stall_count { has_heard(@boards[i], before.boards[i], @news, @stop) }
}

// A board is chalked afresh if news of one of its currencies is due at this stop, and otherwise it
// stays as it was.
pub spec fn has_heard(board: Board, before: Board, news: [News], stop: Int) -> Bool {
  stall = before.stall
  is_due = any item in news { item.concerns(stall) and item.reaches(stall) == stop }
  board.stall == stall
    and (if is_due { board.is_fresh() } else { board == before })
    and board.first_worth == believed(stall.first, before.first_worth, news, stall, stop)
    and board.second_worth == believed(stall.second, before.second_worth, news, stall, stop)
}

// If two runners bring news of one currency at once, the one that's listed last is believed.
pub spec fn believed(currency: Currency, was: Int, news: [News], stall: Stall, stop: Int) -> Int {
  item = news.last() else return was
  if item.currency == currency and item.reaches(stall) == stop { return item.worth }
  believed(currency, was, news[..news.size - 1], stall, stop)
}

pub fn Market.new(news: [News]) -> Market {
  claim result.stop == 0 and result.trades.is_empty()
  claim result.news == news
  claim every i in 0..stall_count { result.boards[i] == Board(Stall.all[i]) }

  Market { news, boards: Stall.all.map(stall => Board(stall)) }
}

pub fn Market.is_closed(self) -> Bool {
  claim result == (@stop == 4 * Stall.all.size)

  @stop == closing_stop
}

pub fn Market.board_at(self, stop: Stop) -> Board {
  claim @boards.has(result) and result.stall == stall_at(stop)

  @boards[stop % stall_count]
}

pub fn Market.has_traded_here(self) -> Bool {
  claim result == any trade in @trades { trade.stop == @stop }

  @trades.last()?.stop == @stop
}

// What the stall alongside would give for the whole purse. A changer makes one deal a visit.
pub fn Market.offer(self) -> Exchange? {
  spec quote = @board_at(@stop).quote(@purse.currency)
  claim if result is some(offer) {
    offer.paid == @purse and offer.rate == quote?.rate and offer.received.currency == quote?.gives
  }

  claim (result is not none)
    == (not @is_closed() and not @has_traded_here() and @purse.coins * (quote?.rate else 0) >= 100)

  if @is_closed() or @has_traded_here() { return none }
  @offer_at(@stop)
}

pub fn Market.takes_the_purse(self, stop: Stop) -> Bool {
  claim result
    == (@purse.currency == stall_at(stop).first or @purse.currency == stall_at(stop).second)

  stall_at(stop).swaps(@purse.currency) is not none
}

// The next stall before the bell that deals in the purse's coin.
pub fn Market.next_taker(self) -> Stop? {
  claim if result is some(next) { @stop < next < closing_stop and @takes_the_purse(next) }
  claim every stop in @stop + 1..(result else closing_stop) { not @takes_the_purse(stop) }

  for stop in @stop + 1..closing_stop {
    if @takes_the_purse(stop) { return stop }
  }

  none
}

// At a stall that doesn't deal in the purse's coin, this is what the next one that does would give
// for it, as that board reads now.
pub fn Market.offer_ahead(self) -> Trade? {
  spec quote = @next_taker().map(next => @board_at(next).quote(@purse.currency)) else none
  claim if result is some(Trade { stop, exchange: offer }) {
    stop == @next_taker()
      and offer.paid == @purse
      and offer.rate == quote?.rate
      and offer.received.currency == quote?.gives
  }

  claim (result is not none)
    == (not @takes_the_purse(@stop) and @purse.coins * (quote?.rate else 0) >= 100)

  if @takes_the_purse(@stop) { return none }
  stop = try @next_taker()
  Trade { stop, exchange: try @offer_at(stop) }
}

// What the board at this stop would give for the whole purse, as it reads now.
pub fn Market.offer_at(self, stop: Stop) -> Exchange? {
  line = try @board_at(stop).quote(@purse.currency)
  exchange(@purse, line.rate, line.gives)
}

// Makes the trade that the player was shown, provided that it still stands.
pub fn Market.accept(edit self, shown: Exchange) -> Bool {
  claim result == (old @offer() == shown)
  claim if result { @is_one_trade_after(old self) } else { identical(self, old self) }

  // These two follow from that rule. They stay because they go by what the player is offered next,
  // and so would catch a slip in the rule: the rate that was taken is lower, and a second press
  // can't swap the purse straight back.
  claim if result {
    (@board_at(@stop).quote(shown.paid.currency)?.rate else shown.rate) < shown.rate
  }

  claim if result { @offer() is none }

  if @offer() != shown { return false }
  @boards[@stop % stall_count].mark_down(@purse.currency)
  @purse = shown.received
  @trades.push(Trade { stop: @stop, exchange: shown })
  true
}

// Moves the player on to the next stall, and the runners on with their news.
pub fn Market.walk_on(edit self) {
  claim if old @is_closed() { identical(self, old self) } else { @is_one_stop_after(old self) }

  if @is_closed() { return }
  next = @stop + 1
  @boards = @boards.map(board => after_news(board, @news, next))
  @stop = next
}

fn after_news(board: Board, news: [News], stop: Stop) -> Board {
  claim has_heard(result, board, news, stop)

  var revised = board
  for item in news {
    if item.reaches(board.stall) == stop { revised.hear(item.currency, item.worth) }
  }

  revised
}

pub fn Market.landed_news(self) -> List<News> { @news.filter(item => item.lands <= @stop) }

// The same market, as it would go on if no more ships came in.
pub fn Market.as_known(self) -> Market {
  claim identical(result, Market { ..self, news: @news.filter(item => item.lands <= @stop) })

  Market { ..self, news: @landed_news() }
}

// The news that this stall has yet to hear.
pub fn Market.unheard(self, stall: Stall) -> List<News> {
  @news.filter(item => item.is_on_its_way(stall, @stop))
}

// What a currency is worth by the latest word at the harbor.
pub fn Market.worth(self, currency: Currency) -> Worth {
  latest = @news.last_where(item => item.currency == currency and item.lands <= @stop)
  latest?.worth else opening_worth(currency)
}

// How much better than the harbor's price a rate is, to the nearest percent.
pub fn Market.edge(self, quote: Quote) -> Int {
  spec paid = @worth(quote.takes)
  spec fetched = quote.rate * @worth(quote.gives)
  claim -paid <= 2 * (fetched - (100 + result) * paid) < paid

  // What's marked as a bargain fetches more than it costs, at the harbor's prices.
  claim if result > 0 { fetched > 100 * paid }

  given = @worth(quote.takes)
  (2 * quote.rate * @worth(quote.gives) + given) / (2 * given) - 100
}

// Whether a rate with this edge is shown in red. Every fresh rate is a few percent below the
// harbor's price, by the changer's cut and rounding, so red is kept for one that's well below that.
pub fn is_poor(edge: Int) -> Bool { edge <= -8 }
