// The picture of the market square.
import ./game
import ./layout
import ./market { stall_at }
import ./scenery { Scenery }
import ./stall_art { StallArt }
import ./walker { Walker }

pub view Square() {
  <svg viewBox="0 0 {layout.width} {layout.height}" role="group" aria-label="The market square">
    <Scenery/>
    for i, board in game.market.boards key i {
      is_current = game.is_alongside and board.stall == stall_at(game.market.stop)
      <StallArt market={game.market} board={board} is_current={is_current}/>
    }
    <Walker walk={game.walk}/>
  </svg>
}
