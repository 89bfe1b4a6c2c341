// A stall, with its awning, its board and its changer.
import ./chalk { ChalkedRate }
import ./coin_art { Coin }
import ./coins { Currency, decimal, signed }
import ./layout
import ./market { Market, is_poor }
import ./outlook
import ./stalls { Board, Quote, Stall }

table looks(stall: Stall) -> (Literal, Literal, Str) {
  :orla  => ("#f1c6a3", "#b5482a", bun)
  :bram  => ("#e2ac84", "#3c3a47", top_hat)
  :yusra => ("#b97d52", "#2f7f86", scarf)
  :tobit => ("#f3cfb3", "#8d8a86", cap)
  :nell  => ("#8a5738", "#231b1b", bun)
  :idris => ("#a96e45", "#a3312f", top_hat)
  :petra => ("#efc19c", "#6a4a9c", scarf)
  :kofi  => ("#74472c", "#d9a02b", cap)
  :marit => ("#f6d7bd", "#e0b95a", bun)
  :zeno  => ("#d39b6d", "#35594a", cap)
}

const bun = "M-10 0A10 10 0 0 1 10 0Q2-3 0-7-2-3-10 0M0-18A4.5 4.5 0 1 1-.1-18"
const top_hat = "M-13-5H13V-8H8L7-20H-7L-8-8H-13Z"
const scarf = "M-11 9Q-15-12 0-12T11 9L8 3Q8-6 0-6T-8 3Z"
const cap = "M-10-4Q-10-13 0-13T10-7L16-4Z"

pub view StallArt(market: Market, board: Board, is_current: Bool) {
  <g
    class="stall"
    id="stall-{board.stall.name}"
    class.current={is_current}
    transform="translate({layout.of_stall(board.stall).text()})"
  >
    <rect class="shadow" x="-88" y="52" width="184" height="28" rx="12"/>
    <path class="posts" d="M-87-50V70M87-50V70"/>
    <rect class="slate" x="-87" y="-42" width="174" height="80" rx="4"/>
    for i, quote in board.quotes() key i {
      <Line
        quote={quote}
        edge={market.edge(quote)}
        is_held={quote.takes == market.purse.currency}
        is_lasting={outlook.beats_the_news(market, board.stall)}
        y={-16 + 33 * i}
      />
    }
    <Awning stall={board.stall}/>
    <rect class="counter" x="-92" y="40" width="184" height="30" rx="3"/>
    <text class="name" x="-40" y="62">{board.stall.changer}</text>
    <Changer stall={board.stall}/>
    if market.unheard(board.stall).first() is some(item) {
      <Countdown currency={item.currency} stops={item.reaches(board.stall) - market.stop}/>
    }
  </g>
}

// The stripes are the colors of the stall's two currencies.
view Awning(stall: Stall) {
  for i in 0..8 {
    currency = if i % 2 == 0 { stall.first } else { stall.second }
    <path
      class="stripe {currency.name}"
      d="M{-80 + 20 * i}-74h20L{-72 + 24 * i}-48a12 10 0 0 1-24 0Z"
    />
  }
  <path class="awning-shade" d="M-96-48H96"/>
}

view Line(quote: Quote, edge: Int, is_held: Bool, is_lasting: Bool, y: Int) {
  <g
    class="line"
    class.held={is_held}
    class.lasting={is_lasting}
    transform="translate(0 {y})"
    role="img"
    aria-label="{quote.takes.plural} to {quote.gives.plural} at {decimal(quote.rate)}"
  >
    <Coin currency={quote.takes} x={-70.0}/>
    <path class="arrow" d="M-57 0h9m-4-4 4 4-4 4"/>
    <Coin currency={quote.gives} x={-35.0}/>
    <ChalkedRate key={quote.rate} rate={quote.rate} x={-18} y={-9}/>
    if edge > 0 {
      <rect class="bargain" x="31" y="-12" width="51" height="24" rx="12"/>
    }
    <text class="edge" class.good={edge > 0} class.bad={is_poor(edge)} x="56.5" y="5.5">
      "{signed(edge)}%"
    </text>
  </g>
}

// How many more stalls the walker will pass before this changer hears the next news.
view Countdown(currency: Currency, stops: Int) {
  <g role="img" aria-label="Hears of {currency.plural} in {stops.with_noun("stop", "stops")}">
    <rect class="tag" x="22" y="43" width="66" height="24" rx="5"/>
    <Coin currency={currency} x={35.0} y={55.0} size={0.8}/>
    <path class="hourglass" d="M49 48h9l-9 14h9Z"/>
    <text class="countdown" x="73" y="61">{stops}</text>
  </g>
}

view Changer(stall: Stall) {
  (skin, hat_color, hat) = looks(stall)

  <g transform="translate(-65 53)">
    <path d="M-15 25Q-15 8 0 8T15 25Z" fill={hat_color}/>
    <circle r="10" fill={skin}/>
    <path d={hat} fill={hat_color}/>
    <path class="face" d="M-3.5 0v.5M3.5 0v.5M-2.5 5Q0 6.5 2.5 5"/>
  </g>
}
