// The picture of the market square.
import ./game
import ./layout
import ./market { stall_at }
import ./mosaic { Mosaic }
import ./runners { Runner, Ship }
import ./scenery { Scenery }
import ./stall_art { StallArt }
import ./walker { Walker }

pub view Square() {
  <svg viewBox="0 0 {layout.width} {layout.height}" role="group" aria-label="The market square">
    <Scenery/>
    <Mosaic market={game.market}/>
    for i, board in game.market.boards key i {
      is_current = game.is_alongside and board.stall == stall_at(game.market.stop)
      <StallArt market={game.market} board={board} is_current={is_current}/>
    }
    for item in game.market.news {
      age = game.outing.walk.time() - F64(item.lands)
      <Ship item={item} age={age}/>
      <Runner item={item} age={age} is_clockwise={true}/>
      <Runner item={item} age={age} is_clockwise={false}/>
    }
    <Walker walk={game.outing.walk} is_old_hand={game.mode is :watching}/>
  </svg>
}
