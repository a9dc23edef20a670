// The trial of the user's map, beside that of another.
import fields
import icons { Icon }
import worker
import extra/data_table { column }
import ../comparison { Figure }
import ../mumbai { first_plan }
import ../plan { Plan }
import ../trial { Trial }
import ./editor

// A drag changes the map on every frame, so a trial waits for it to be still for this long.
const settling_time = 120ms

pub var is_open = false

var first_trial: Trial? = none
var kept_trial: Trial? = none

// A trial is kept with its map, so that it can't be taken for another's.
var latest: (Plan, Trial)? = none

// This is none until the trial has caught up with the map.
pub live current: Trial? = trial_of(editor.plan)

fn trial_of(plan: Plan) -> Trial? {
  if plan == first_plan { return @first_trial }
  (tried, trial) = try @latest
  if tried == plan { trial } else { none }
}

task try_first_map {
  run while @is_open and @first_trial is none

  @first_trial = await run_trial(first_plan)
}

task try_users_map {
  run while @is_open and @current is none and editor.plan != first_plan
  restart on editor.plan

  plan = editor.plan
  await sleep(settling_time)
  @latest = (plan, await run_trial(plan))
}

// It runs on another core, so the city keeps moving. If the worker's script can't be loaded, as
// when the network has gone, the city has to wait for it.
fn run_trial(plan: Plan) -> Trial { (await worker.run(() => Trial.of(plan))) else Trial.of(plan) }

pub fn toggle() { @is_open = not @is_open }

fn close() {
  @is_open = false
  Window.focus("trial-button")
}

pub view TrialButton() {
  <button
    id="trial-button"
    aria-pressed={@is_open}
    on.click={
      toggle()
      if @is_open { Window.focus("trial") }
    }
  >
    <Icon name={icons.flask_conical}/>
    "Trial"
  </button>
}

pub view TrialPanel() {
  live other = @kept_trial else @first_trial

  <section
    id="trial"
    class="panel trial"
    tabindex="-1"
    aria-label="Trial morning"
    on.keydown.escape={close()}
  >
    <header>
      <h2>"Trial morning"</h2>
      <p role="status">
        if @current is none or @other is none {
          <span class="working">"Working it out…"</span>
        } else {
          "Every tin home, and no flood"
        }
      </p>
    </header>
    <Figures
      mine={@current}
      other={@other}
      other_name={if @kept_trial is none { "First map" } else { "Kept map" }}
    />
    <footer>
      <button disabled={@current is none} on.click={@kept_trial = @current}>
        "Compare with this map"
      </button>
      <button aria-label="Close the trial" on.click={close()}>"Close"</button>
    </footer>
  </section>
}

data Row { figure: Figure }

Row is fields.Fields

view Figures(mine: Trial?, other: Trial?, other_name: Str) {
  live columns = [
    column("figure", "Figure", sortable: false),
    column("mine", "Your map", numeric: true, has_data: false),
    column("other", other_name, numeric: true, has_data: false),
    column("verdict", "Yours is", has_data: false),
  ]
  live table =
    data_table.table(Figure.all.map(figure => Row { figure }), row => row.figure.name, @columns)

  <data_table.Table table={@table} label="The two maps' figures" cards={false}>
    view cell(row, field) {
      match field {
        "figure" => "{row.figure.label}"
        "mine" => <Value figure={row.figure} trial={mine}/>
        "other" => <Value figure={row.figure} trial={other}/>
        else => if (mine, other) is (some(my_trial), some(other_trial)) {
          verdict = row.figure.judge(my_trial, other_trial)
          <span class="verdict {verdict.name}">{verdict.label}</span>
        }
      }
    }
  </data_table.Table>
}

view Value(figure: Figure, trial: Trial?) {
  if trial is some(known) {
    "{figure.shown(known)}"
    if figure == :queue and known.longest_queue is some(queue) {
      <small>" at {queue.at}"</small>
      <small>" for {queue.to}"</small>
    }
  } else {
    "…"
  }
}
