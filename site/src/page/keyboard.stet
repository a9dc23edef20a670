// All that the keys do: they steer the camera, work the map, and are shortcuts for the buttons.
import shading { Vec2, vec2 }
import extra/gestures { Motion }
import widgets/shortcuts { Command }
import ./book
import ./controls
import ./editor { Tool }
import ./help
import ./pace
import ./trial_panel
import ./viewpoint

type Action = take_tool(Tool) | undo | redo | pause | ride | try_map | read_book | explain

const commands: List<Command<Action>> = [
  Command { id: :take_tool(:move), label: "Move places", keys: "m" },
  Command { id: :take_tool(:link), label: "Draw links", keys: "l" },
  Command { id: :take_tool(:cut), label: "Cut links", keys: "c" },
  Command { id: :take_tool(:mark), label: "Mark places", keys: "k" },
  Command { id: :undo, label: "Undo", keys: "mod+z" },
  Command { id: :redo, label: "Redo", keys: "mod+shift+z" },
  Command { id: :pause, label: "Pause", keys: "p" },
  Command { id: :ride, label: "Ride along", keys: "r" },
  Command { id: :try_map, label: "Trial", keys: "t" },
  Command { id: :read_book, label: "Day book", keys: "b" },
  Command { id: :explain, label: "How it works", keys: "?" },
]

var listener = shortcuts.Listener()

// Hears the keys first while the map has the focus, unless it's being dragged.
pub fn press_on_map(event: KeyEvent) {
  if controls.is_pointer_down { return }
  if event.key == "Enter" and not event.repeat {
    // Otherwise the same press would confirm a box that it opens.
    event.prevent_default()
    return controls.click_in_middle()
  }

  // Here an arrow moves by the pointer's reach, so it can't step over a place or a link.
  if steer(event, vec2(10, 10) * controls.reach) {
    event.stop_propagation()
    controls.point_at_middle()
  }
}

// No button has a use for the keys that steer, so they're the page's wherever the focus is.
pub fn press(event: KeyEvent) {
  if steer(event, viewpoint.camera.window) { return }

  chosen = @listener.press(event, commands) else return
  match chosen {
    :take_tool(tool) => controls.choose_tool(tool)
    :undo => editor.go_back()
    :redo => editor.go_forward()
    :pause => pace.toggle_pause()
    :ride => viewpoint.toggle_ride()
    :try_map => trial_panel.toggle()
    :read_book => book.open()
    :explain => help.open()
  }
}

// Returns false unless the key is one that steers. An arrow pans by a tenth of `frame`, which is in
// pixels, and a zoom is about the middle of the window.
fn steer(event: KeyEvent, frame: Vec2) -> Bool {
  (size, middle) = (frame.to_f64(), viewpoint.camera.window.to_f64() / 2)
  motion =
    gestures.key(KeyEvent { ..event, target_is_self: true }, size.x, size.y) else return false
  viewpoint.steer(Motion { ..motion, x: middle.x, y: middle.y })
  true
}

pub view Shortcuts() { <shortcuts.Sheet commands={commands}/> }
