// The keyboard's shortcuts.
import widgets/shortcuts
import ./dialogs
import ./lookout
import ./main_button
import ./sketch

pub type Action = go_on | wait | undo | clear | inner | middle | outer | help

pub live all = [
  shortcuts.Command { id: Action.go_on, label: "Start the music, or go on", keys: "g" },
  shortcuts.Command { id: Action.wait, label: "Wait a moment", keys: "w" },
  shortcuts.Command { id: Action.undo, label: "Undo", keys: "mod+z" },
  shortcuts.Command { id: Action.clear, label: "Clear the line", keys: "c" },
  shortcuts.Command { id: Action.inner, label: "Ride the inner ring", keys: "1" },
  shortcuts.Command { id: Action.middle, label: "Ride the middle ring", keys: "2" },
  shortcuts.Command { id: Action.outer, label: "Ride the outer ring", keys: "3" },
  shortcuts.Command { id: Action.help, label: "Show this help", keys: "?" },
]

var listener = shortcuts.Listener()

pub fn press(key: KeyEvent) {
  chosen = @listener.press(key, @all) else return
  match chosen {
    :go_on => if not key.repeat { main_button.press() }
    :wait => sketch.wait()
    :undo => sketch.undo_last()
    :clear => sketch.clear()
    :inner => lookout.choose(:inner)
    :middle => lookout.choose(:middle)
    :outer => lookout.choose(:outer)
    :help => dialogs.show_help(true)
  }
}
