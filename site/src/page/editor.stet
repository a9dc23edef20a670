// The user's plan of the places and links, their letters, and the buttons for changing them.
import icons { Icon }
import shading { Vec2 }
import storage
import extra/undo
import widgets/dialog
import ../camera
import ../letters { Letter, Letters }
import ../mumbai { first_plan }
import ../network { Link }
import ../plan { Plan }
import ../sketch { Sketch }
import ../sorting { Site }

pub table Tool | label: Str | hint: Str {
  move         | "Move"     | "Drag a sorting place, or click a tin to follow it. Scroll to zoom in."
  link         | "Link"     | "Drag from one place to another. A long link gets a train."
  cut          | "Cut"      | "Click a link to cut it. A dashed one is spare, and may take over."
  mark         | "Mark"     | "Click a sorting place to give it a letter of your own."
}

// All that Undo takes back.
data Draft { plan: Plan, letters: Letters }

pub var tool = Tool.move

// Undo would erase what another tab has done, so it starts afresh after that.
live saved = storage.slot("map", Sketch.of(first_plan), on.outside_change: @history.clear())
var history = undo.History<Draft>.new()

// A whole drag is one step to undo, so its place is only saved when it's put down.
var in_hand: (Site, Vec2)? = none

pub live plan: Plan = with_place_at(@saved.value.plan(), @in_hand)
pub live letters: Letters = @saved.value.letters()

fn with_place_at(take plan: Plan, moved: (Site, Vec2)?) -> Plan {
  if moved is some((place, at)) { plan.places[place].at = at }
  plan
}

pub fn choose(chosen: Tool) { @tool = chosen }

pub fn move_place(place: Site, at: Vec2) { @in_hand = (place, camera.on_map(at)) }

pub fn finish_move() {
  (place, at) = @in_hand.take() else return
  change((edit it) => it.plan.places[place].at = at)
}

pub fn draw_link(from: Site, to: Site) { change((edit it) => it.plan.draw_link(from, to)) }

pub fn cut_link(link: Link) { change((edit it) => it.plan.cut_link(link.from, link.to)) }

// With none, it takes the place's letter away.
pub fn give_letter(place: Site, letter: Letter?) {
  var given = @letters
  given.give(place, letter)
  change((edit it) => { it.letters = given })
}

// A destructive question starts with the focus on Cancel, so a second Enter doesn't confirm it.
action ask_to_start_over() {
  skip if running

  is_confirmed = await dialog.confirm(
    "Reset the map?",
    detail: "Your moves, links, cuts and letters will go.",
    accept: "Reset",
    is_destructive: true,
  )

  if is_confirmed { start_over() }
}

// It's public so that app.stet can claim when it's called.
pub fn start_over() {
  change((edit it) => { it = Draft { plan: first_plan, letters: Letters() } })
}

pub fn go_back() {
  finish_move()
  revise((edit it) => { @history.undo(edit it) })
}

pub fn go_forward() {
  finish_move()
  revise((edit it) => { @history.redo(edit it) })
}

// Makes a change as one step to undo.
fn change(make_change: fn(edit Draft)) {
  revise((edit it) => @history.change(edit it, make_change))
}

fn revise(make_change: fn(edit Draft)) {
  var revised = Draft { plan: @saved.value.plan(), letters: @letters }
  make_change(edit revised)
  @saved.set(Sketch.of(revised.plan, letters: revised.letters))
}

pub view ToolButtons(on.choose: Tool) {
  <div class="segmented" role="group" aria-label="Tool">
    for choice in Tool.all {
      <button aria-pressed={@tool == choice} on.click={on.choose(choice)}>
        match choice {
          :move => <Icon name={icons.move}/>
          :link => <Icon name={icons.spline}/>
          :cut => <Icon name={icons.scissors}/>
          :mark => <Icon name={icons.paintbrush}/>
        }
        {choice.label}
      </button>
    }
  </div>
}

pub view HistoryButtons() {
  <div class="segmented" role="group" aria-label="History">
    <button
      aria-label="Undo"
      data-tip="Undo"
      disabled={not @history.can_undo()}
      on.click={go_back()}
    >
      <Icon name={icons.undo_2}/>
    </button>
    <button
      aria-label="Redo"
      data-tip="Redo"
      disabled={not @history.can_redo()}
      on.click={go_forward()}
    >
      <Icon name={icons.redo_2}/>
    </button>
    <button
      aria-label="Reset the map"
      data-tip="Reset the map"
      disabled={@plan == first_plan and @letters == Letters()}
      on.click={ask_to_start_over()}
    >
      <Icon name={icons.rotate_ccw}/>
    </button>
  </div>
}
