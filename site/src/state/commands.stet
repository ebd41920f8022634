// The keyboard's shortcuts.
import widgets/shortcuts { Command }
import ../rules/geometry { point }
import ./camera
import ./drawing { Tool }
import ./editor
import ./playback
import ./work

pub type Action = tool(Tool) | undo | redo | remove | escape | drive | show_all

pub const all: List<Command<Action>> = [
  Command { id: :tool(:select), label: "Select and drag", keys: "v" },
  Command { id: :tool(:route), label: "Draw a new route", keys: "r" },
  Command { id: :tool(:curb), label: "Mark a curb", keys: "c" },
  Command { id: :tool(:booth), label: "Mark a booth", keys: "b" },
  Command { id: :drive, label: "Drive or pause", keys: "d" },
  Command { id: :show_all, label: "Show the whole site", keys: "0" },
  Command { id: :remove, label: "Remove what's selected", keys: "delete" },
  Command { id: :remove, label: "Remove what's selected", keys: "backspace" },
  Command { id: :escape, label: "Cancel, or select nothing", keys: "escape" },
  Command { id: :undo, label: "Undo", keys: "mod+z" },
  Command { id: :redo, label: "Redo", keys: "mod+shift+z" },
]

var listener = shortcuts.Listener()

pub fn press(event: KeyEvent) {
  match @listener.press(event, all) else return {
    :tool(tool) => editor.choose_tool(tool)
    :undo => editor.undo()
    :redo => work.go_forward()
    :remove if not drawing.line.is_empty() => drawing.take_back_point()
    :remove => if editor.is_idle { editor.remove_selection() }
    :escape => editor.escape()
    :drive => playback.toggle()
    :show_all => camera.show_all()
  }
}

// On the map, the arrows move what's selected, or else the map itself.
pub fn press_on_map(event: KeyEvent) {
  if event.key == "Enter" { return editor.finish_line() }
  if event.key == "0" or not editor.is_idle { return }
  motion = camera.motion_for(event) else return
  event.prevent_default()
  if editor.selection is none or motion.scale != 1.0 { return camera.follow(motion) }

  // The map slides the opposite way to the arrow.
  direction = -point(motion.dx, motion.dy).normalize_or_zero()
  editor.nudge(direction * (if event.shift { 1.0 } else { 0.1 }))
}
