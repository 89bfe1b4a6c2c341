// The panel before the walk.
import ./game
import ./goals { Goals }
import ./how_to_play { HowToPlay }

pub view Welcome() {
  <HowToPlay/>
  <Goals day={game.day}/>
  <div class="choices opening">
    <button class="primary" autofocus on.click={game.start()}>"Start"</button>
    <button on.click={game.watch()}>"Watch the old hand"</button>
  </div>
}
