// The dialog that explains the world, and its button.
import icons { Icon }
import widgets/dialog

var is_open = false

pub fn open() { @is_open = true }

pub view HelpButton() {
  <button aria-label="How it works" data-tip="How it works" on.click={open()}>
    <Icon name={icons.circle_question_mark}/>
  </button>
}

// The `children` list the shortcuts.
pub view Help(children: view()) {
  if @is_open {
    <dialog.Dialog class="help" aria-label="How it works" on.close={@is_open = false}>
      <h2 tabindex="-1" autofocus>"How a few marks replace an address"</h2>
      <p>
        "The sorting places form a tree, with a crown on its hub. Each place has a mark that no other in its tier has. "
        "A lid lists the marks on the way down from the hub, then a door's number, and then a desk's."
      </p>
      <p>
        "The hub reads only the first mark, the places below it only the second, and so on. "
        "If a sorter sees the mark of one of his branches, the tin goes down it. If not, it goes toward the hub."
      </p>
      <p>
        "Tins that go the same way share a crate, which stays shut until they part. "
        "A tin's color is that of its desk's district, so the colors separate as noon comes. "
        "A sorting place wears the color of the district where it serves the most offices. "
        "After lunch each lid is turned over, to show the marks for home."
      </p>
      <p>
        "Change the map, and every lid is repainted. Can you shorten the longest code, and still get every lunch there by one o'clock? "
        "Zoom all the way in to read the lids."
      </p>
      <h3>"A letter of your own"</h3>
      <p>
        "Choose Mark, click a sorting place, type a letter from A to Z, and confirm it. "
        "That's the place's mark on the map and on the lids, however the map changes, except while it wears a crown. "
        "Confirm an empty box to take it away. "
        "You can't give one letter to two places, and if another place in the same tier had yours, it gets a fresh mark. "
        "A letter changes no tin's journey."
      </p>
      <h3>"Did my change help?"</h3>
      <p>
        "A lunch is on time if it's on its desk by one o'clock, late if it isn't, and missed if its tin wasn't home at 8:20. "
        "The day book lists the last 14 mornings, with the average journey from kitchen to office and the last arrival, which cover only the lunches on time."
      </p>
      <p>
        "The trial runs a whole morning on your map, with every tin home and no flood, and follows your changes. "
        "The longest queue is the most tins that wait at once for one link, and the number on a link is how many lunches take it. "
        "Each figure stands beside the first map's, until you press “Compare with this map”. "
        "Leaving lunches out flatters the other four, so they're judged only if both maps have as many on time."
      </p>
      <p>
        "The arrow keys move the map, and + and - zoom. Tab to the map, and Enter clicks on whatever is in the middle."
      </p>
      children()
      <footer>
        <button class="primary" on.click={@is_open = false}>"Close"</button>
      </footer>
    </dialog.Dialog>
  }
}
