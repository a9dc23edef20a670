// The user's plan of the places and links, and the buttons for changing it.
import icons { Icon }
import shading { Vec2 }
import extra/undo
import ../camera
import ../mumbai
import ../network { Link, Network }
import ../sorting { Site }

pub table Tool | label: Str | hint: Str {
  move         | "Move"     | "Drag a sorting place, or click a tin to follow it. Scroll to zoom in."
  link         | "Link"     | "Drag from one place to another. A long link gets a train."
  cut          | "Cut"      | "Click a link to cut it. A dashed one is spare, and may take over."
}

pub var tool = Tool.move

// The plan has no doors, since the user can't change those.
pub var plan = first_plan()
var history = undo.History<Network>.new()

// A whole drag is one step to undo, so this keeps the plan from before it.
var before_move: Network? = none

fn first_plan() -> Network {
  Network { places: mumbai.places(), links: mumbai.links(), doors: [] }
}

pub fn choose(chosen: Tool) { @tool = chosen }

pub fn move_place(place: Site, at: Vec2) {
  if @before_move is none { @before_move = @plan }
  @plan.places[place].at = camera.on_map(at)
}

pub fn finish_move() {
  if @before_move.take() is some(before) { @history.record(before) }
}

pub fn draw_link(from: Site, to: Site) {
  @history.change(edit @plan, (edit it) => it.draw_link(from, to))
}

pub fn cut_link(link: Link) {
  @history.change(edit @plan, (edit it) => it.cut_link(link.from, link.to))
}

pub fn go_back() {
  finish_move()
  @history.undo(edit @plan)
}

pub fn go_forward() {
  finish_move()
  @history.redo(edit @plan)
}

fn start_over() {
  @history.change(edit @plan, (edit it) => { it = first_plan() })
}

pub view ToolButtons(on.choose: Tool) {
  <div class="segmented" role="group" aria-label="Tool">
    for choice in Tool.all {
      <button aria-pressed={@tool == choice} on.click={on.choose(choice)}>
        match choice {
          :move => <Icon name={icons.move}/>
          :link => <Icon name={icons.spline}/>
          :cut => <Icon name={icons.scissors}/>
        }
        {choice.label}
      </button>
    }
  </div>
}

pub view HistoryButtons() {
  <div class="segmented" role="group" aria-label="History">
    <button
      aria-label="Undo"
      data-tip="Undo"
      disabled={not @history.can_undo()}
      on.click={go_back()}
    >
      <Icon name={icons.undo_2}/>
    </button>
    <button
      aria-label="Redo"
      data-tip="Redo"
      disabled={not @history.can_redo()}
      on.click={go_forward()}
    >
      <Icon name={icons.redo_2}/>
    </button>
    <button
      aria-label="Reset the map"
      data-tip="Reset the map"
      disabled={@plan == first_plan()}
      on.click={start_over()}
    >
      <Icon name={icons.rotate_ccw}/>
    </button>
  </div>
}
