// The picture of the market square.
import ./layout
import ./market { stall_at }
import ./scenery { Scenery }
import ./stall_art { StallArt }
import ./stalls { Stall }
import ./stroll { Stroll }

pub view Square(walk: Stroll) {
  live market = walk.market
  live current: Stall? = if walk.is_alongside() { stall_at(walk.market.stop) } else { none }

  <svg viewBox="0 0 {layout.width} {layout.height}" role="group" aria-label="The market square">
    <Scenery/>
    for i, board in @market.boards key i {
      <StallArt market={@market} board={board} is_current={@current == board.stall}/>
    }
  </svg>
}
