// The keyboard's shortcuts.
import widgets/shortcuts { Command }
import ./game
import ./help
import ./sound
import ./undoing

pub type Action = start_or_pause | speed | undo | start_over | sound | help

pub const commands: List<Command<Action>> = [
  Command { id: Action.start_or_pause, label: "Start or pause", keys: "p" },
  Command { id: Action.speed, label: "Double speed", keys: "f" },
  Command { id: Action.undo, label: "Undo", keys: "u" },
  Command { id: Action.start_over, label: "Start over", keys: "r" },
  Command { id: Action.sound, label: "Sound", keys: "m" },
  Command { id: Action.help, label: "How to play", keys: "?" },
]

var listener = shortcuts.Listener()

pub fn press(key: KeyEvent) {
  if game.is_asking or game.is_at_shelf { return }
  chosen = @listener.press(key, commands) else return
  match chosen {
    :start_or_pause => game.start_or_pause()
    :speed => game.toggle_speed()
    :undo => undoing.undo()
    :start_over => game.start_over()
    :sound => sound.toggle()
    :help => help.open()
  }
}
