// The dialog in which the user types a letter for a place.
import browser
import widgets/dialog
import ../letters { Refusal, read_typed }
import ../sorting { Site }
import ./editor

var asked: Site? = none

pub live is_open: Bool = @asked is not none

pub fn open(place: Site) { @asked = place }

fn close() { @asked = none }

fn name(place: Site) -> Text { editor.plan.places[place].name }

fn explain(refusal: Refusal) -> Text {
  match refusal {
    :not_a_letter => "Only the letters A to Z can be used."
    :too_long => "A mark is just one letter."
    :taken(letter, owner) => "You've given {letter} to {name(owner)}. Two places can't share a letter, or a sorter might mix them up."
  }
}

pub view LetterBox() {
  if @asked is some(place) {
    <dialog.Dialog class="letter-box" aria-label="Mark {name(place)}" on.close={close()}>
      <LetterForm place={place}/>
    </dialog.Dialog>
  }
}

view LetterForm(place: Site) {
  var typed = editor.letters.at(place).map(letter => "{letter}") else ""
  var refusal: Refusal? = none
  var box: HTMLInputElement? = none

  // What's typed next replaces what's in the box.
  fn select_all() {
    if @box is some(field) { field.select() }
  }

  fn confirm() {
    editor.give_letter(place, read_typed(@typed)) catch refused {
      @refusal = refused
      Window.focus("letter")
      return select_all()
    }

    close()
  }

  // If the Enter that opened the box is held down, it doesn't confirm it too.
  <form on.submit={confirm()} on.keydown.enter={if event.repeat { event.prevent_default() }}>
    <label>
      "Your letter for {name(place)}"
      <input
        id="letter"
        autofocus
        autocomplete="off"
        autocapitalize="characters"
        spellcheck="false"
        aria-describedby="letter-advice"
        aria-invalid={@refusal is not none}
        value={edit @typed}
        on.mount={
          @box = element
          select_all()
        }
        on.input={@refusal = none}
      />
    </label>
    if @refusal is some(refused) {
      <p id="letter-advice" class="danger" role="alert">{explain(refused)}</p>
    } else {
      <p id="letter-advice" class="muted">
        "One of A to Z. Leave it empty, and the program chooses."
      </p>
    }
    <footer>
      <button type="button" on.click={close()}>"Cancel"</button>
      <button class="primary">"Confirm"</button>
    </footer>
  </form>
}
