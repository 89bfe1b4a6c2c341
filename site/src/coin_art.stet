// The coins. Each has its own outline and emblem, so that they can be told apart without color.
import ./coins { Currency }
import ./layout { Point }

table outline(currency: Currency) -> Str {
  :sun   => "M0-11 3-8 7.8-7.8 8-3 11 0 8 3 7.8 7.8 3 8 0 11-3 8-7.8 7.8-8 3-11 0-8-3-7.8-7.8-3-8Z"
  :moon  => "M0-10A10 10 0 1 1 0 10 10 10 0 1 1 0-10Z"
  :gull  => "M-5.5-9.3H5.5L11 0 5.5 9.3H-5.5L-11 0Z"
  :fern  => "M-6-9H6Q9-9 9-6V6Q9 9 6 9H-6Q-9 9-9 6V-6Q-9-9-6-9Z"
  :ember => "M0-11.5 11 0 0 11.5-11 0Z"
}

table emblem(currency: Currency) -> Str {
  :sun   => "M0-4A4 4 0 1 1 0 4 4 4 0 1 1 0-4Z"
  :moon  => "M1-5.5A5.5 5.5 0 1 0 5 2.6 5 5 0 0 1 1-5.5Z"
  :gull  => "M-6.5-1Q-2.5-4.5 0 2.5 2.5-4.5 6.5-1"
  :fern  => "M0 6V-6M-4-4 0-1 4-4M-4.5 0 0 3 4.5 0"
  :ember => "M0-5.5C5 0 3.5 4.5 0 4.5S-5 0 0-5.5Z"
}

// A coin inside a drawing.
pub view Coin(currency: Currency, x: F64 = 0.0, y: F64 = 0.0, size: F64 = 1.0) {
  <g class="coin {currency.name}" transform="translate({Point { x, y }.text()}) scale({size})">
    <path class="outline" d={outline(currency)}/>
    <path class="emblem" d={emblem(currency)}/>
  </g>
}

// A coin in a line of text.
pub view CoinIcon(currency: Currency) {
  <svg class="coin-icon" viewBox="-12 -12 24 24" aria-hidden="true">
    <Coin currency={currency}/>
  </svg>
}
