// Playing from the keyboard.
import widgets/shortcuts { Command }
import ./game

pub type Action = trade | walk_on | go | pause | help

pub const commands: List<Command<Action>> = [
  Command { id: Action.trade, label: "Trade", keys: "space" },
  Command { id: Action.walk_on, label: "Walk on to the next stall", keys: "right" },
  Command { id: Action.go, label: "Go and trade", keys: "g" },
  Command { id: Action.pause, label: "Pause or resume", keys: "p" },
  Command { id: Action.help, label: "How to play", keys: "?" },
]

// When nobody is walking, Space is left to press whichever button has the focus.
pub live available = commands.filter(command => match command.id {
  :trade => game.phase == :walking and game.mode is not :watching
  :walk_on => game.phase == :walking
  :go => game.can_go
  :pause | :help => true
})
