// A walk, with its pace and whose it is. The page shows one of these at a time, and what the
// browser has kept comes back as one.
import json { Json }
import ./coins { Purse }
import ./stroll { Pace, Progress, Stroll }

pub data Outing { walk: Stroll, pace: Pace, mode: Mode }

pub type Mode =
  // This is the player's own walk, which counts. `began` is when it set out, in milliseconds, and
  // is 0 at the welcome.
  | real(began: Int)
  // This is the old hand's, which is never kept.
  | watching
  // This is a practice, which came from that real walk.
  | practice(RealWalk)

// What a practice remembers of the real walk that it came from.
pub data RealWalk { origin: Origin, purse: Purse, pace: Pace }

// This tells a real walk from any other of its day, even another try with the same trades.
pub data Origin { began: Int, progress: Progress }
pub Origin is Json

// A practice of a practice still comes from the same real walk.
pub fn Outing.real_walk(self) -> RealWalk? {
  match @mode {
    :real(began) => {
      origin = Origin { began, progress: @walk.progress() }
      RealWalk { origin, purse: @walk.market.purse, pace: @pace }
    }
    :practice(real) => real
    :watching => none
  }
}

// The pace that a new walk gets. A practice's pace is its own, and doesn't count.
pub fn Outing.pace_in_use(self) -> Pace {
  if @mode is :practice(real) { real.pace } else { @pace }
}
