// Numbers in a changer's handwriting. They're strokes and not a font, so they can be seen being
// written.
import ./coins { Rate, decimal }

// Each figure is 10 wide and 18 high.
pub table stroke(figure: Char) -> Str {
  '0'  => "M5 1C1 1 .5 7 .8 10 1 15 3 17 5 17 8.5 17 9.5 12 9.3 8 9 3 7.5 .8 4.5 1.4"
  '1'  => "M2 4.5 5.8 1 5.3 17"
  '2'  => "M1.2 4.5C2 0 9-.3 8.6 5 8.3 9 3 13 1 16.8L9.4 16.4"
  '3'  => "M1.4 2.8C4-.4 9 .8 8.4 4.6 8 7 6 8 4 8.4 8 8 9.6 10.5 9 13.3 8 17.8 3 17.8 .8 15"
  '4'  => "M5 1 .6 11.8 9.8 11.4M7.4 5.5 7 17"
  '5'  => "M8.8 1.2 2.4 1.4 1.6 8.2C6 5.8 9.4 8.4 9 12.4 8.6 17.4 3 18 .8 15.2"
  '6'  => "M7.8 1C3 2.5 .6 8 1 12.5 1.4 18.5 9 18.4 9 12.4 9 7.4 2.8 7.4 1.2 11.6"
  '7'  => "M.8 1.6 9.2 1.2C7 6 5 11 3.8 17"
  '8'  => "M8 3C7-.2 1.2 .6 1.6 4.4 2 8.4 9 8.4 9 13 9 18.2 1 18.2 1 13.2 1 9 8.5 8 8 3"
  '9'  => "M8.6 4C7.5-.4 1 .4 1 5.4 1 10.4 7.6 10 8.8 4.4 9 9 8.4 13 6.4 17"
  else => "M4.6 16.2 5.2 16.8"
}

// Where each figure starts, in a rate such as 1.27. No rate is as high as 10.
const offsets = [0, 10, 20, 33]

// Give this the rate as its key, and it's written afresh whenever the rate changes.
pub view ChalkedRate(rate: Rate, x: Int, y: Int) {
  <g class="chalked" transform="translate({x} {y})">
    for i, figure in decimal(rate).chars.list() key i {
      <path
        d={stroke(figure)}
        pathLength="1"
        transform="translate({offsets[i]} 0)"
        style.animation-delay="{i * 90}ms"
      />
    }
  </g>
}
