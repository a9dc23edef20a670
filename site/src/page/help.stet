// The keyboard's shortcuts, and the dialog that explains the world.
import icons { Icon }
import extra/gestures
import widgets/dialog
import widgets/shortcuts { Command }
import ./book
import ./controls
import ./editor { Tool }
import ./pace
import ./trial_panel
import ./viewpoint

type Action = take_tool(Tool) | undo | redo | pause | ride | try_map | read_book | explain

const commands: List<Command<Action>> = [
  Command { id: :take_tool(:move), label: "Move places", keys: "m" },
  Command { id: :take_tool(:link), label: "Draw links", keys: "l" },
  Command { id: :take_tool(:cut), label: "Cut links", keys: "c" },
  Command { id: :take_tool(:mark), label: "Mark places", keys: "k" },
  Command { id: :undo, label: "Undo", keys: "mod+z" },
  Command { id: :redo, label: "Redo", keys: "mod+shift+z" },
  Command { id: :pause, label: "Pause", keys: "p" },
  Command { id: :ride, label: "Ride along", keys: "r" },
  Command { id: :try_map, label: "Trial", keys: "t" },
  Command { id: :read_book, label: "Day book", keys: "b" },
  Command { id: :explain, label: "How it works", keys: "?" },
]

var listener = shortcuts.Listener()
var is_explaining = false

pub fn press_key(event: KeyEvent) {
  window = viewpoint.camera.window.to_f64()

  // No button has a use for the keys that steer, so they're the page's wherever the focus is.
  steering = gestures.key(KeyEvent { ..event, target_is_self: true }, window.x, window.y)
  if steering is some(motion) { return viewpoint.steer(motion) }

  chosen = @listener.press(event, commands) else return
  match chosen {
    :take_tool(tool) => controls.choose_tool(tool)
    :undo => editor.go_back()
    :redo => editor.go_forward()
    :pause => pace.toggle_pause()
    :ride => viewpoint.toggle_ride()
    :try_map => trial_panel.toggle()
    :read_book => book.open()
    :explain => @is_explaining = true
  }
}

pub view HelpButton() {
  <button aria-label="How it works" data-tip="How it works" on.click={@is_explaining = true}>
    <Icon name={icons.circle_question_mark}/>
  </button>
}

pub view Help() {
  if @is_explaining {
    <dialog.Dialog class="help" aria-label="How it works" on.close={@is_explaining = false}>
      <h2 tabindex="-1" autofocus>"How a few marks replace an address"</h2>
      <p>
        "The sorting places form a tree, with a crown on its hub. Each place has a mark that no other in its tier has. "
        "A lid lists the marks on the way down from the hub, then a door's number, and then a desk's."
      </p>
      <p>
        "The hub reads only the first mark, the places below it only the second, and so on. "
        "If a sorter sees the mark of one of his branches, the tin goes down it. If not, it goes toward the hub."
      </p>
      <p>
        "Tins that go the same way share a crate, which stays shut until they part. "
        "A tin's color is that of its desk's district, so the colors separate as noon comes. "
        "A sorting place wears the color of the district where it serves the most offices. "
        "After lunch each lid is turned over, to show the marks for home."
      </p>
      <p>
        "Change the map, and every lid is repainted. Can you shorten the longest code, and still get every lunch there by one o'clock? "
        "Zoom all the way in to read the lids."
      </p>
      <h3>"A letter of your own"</h3>
      <p>
        "Choose Mark, click a sorting place, type a letter from A to Z, and confirm it. "
        "That's the place's mark on the map and on the lids, however the map changes, except while it wears a crown. "
        "Confirm an empty box to take it away. "
        "You can't give one letter to two places, and if another place in the same tier had yours, it gets a fresh mark. "
        "A letter changes no tin's journey."
      </p>
      <h3>"Did my change help?"</h3>
      <p>
        "A lunch is on time if it's on its desk by one o'clock, late if it isn't, and missed if its tin wasn't home at 8:20. "
        "The day book lists the last 14 mornings, with the average journey from kitchen to office and the last arrival, which cover only the lunches on time."
      </p>
      <p>
        "The trial runs a whole morning on your map, with every tin home and no flood, and follows your changes. "
        "The longest queue is the most tins that wait at once for one link, and the number on a link is how many lunches take it. "
        "Each figure stands beside the first map's, until you press “Compare with this map”. "
        "Leaving lunches out flatters the other four, so they're judged only if both maps have as many on time."
      </p>
      <p>
        "The arrow keys move the map, and + and - zoom. Tab to the map, and Enter clicks on whatever is in the middle."
      </p>
      <shortcuts.Sheet commands={commands}/>
      <footer>
        <button class="primary" on.click={@is_explaining = false}>"Close"</button>
      </footer>
    </dialog.Dialog>
  }
}
