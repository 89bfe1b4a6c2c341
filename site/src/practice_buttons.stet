// The ways into a practice and out of it.
import ./game
import ./market { Stop }
import ./opening

// A paper has many of these, and the element with the id `visit-{stop}` tells them apart.
pub view PracticeFrom(stop: Stop, is_quiet: Bool = false) {
  <button
    class="practice-from small"
    class.quiet={is_quiet}
    aria-describedby="visit-{stop}"
    disabled={game.is_too_soon}
    on.click={game.practice_from(stop)}
  >
    "Practice from here"
  </button>
}

pub view BackToMyWalk(...button) {
  <button on.click={opening.back_to_my_walk()} ...>"Back to my walk"</button>
}
