// How fast the city's clock runs, and the buttons that set it.
import icons { Icon }

pub table Pace | label: Str | factor: F32 {
  slow         | "Slow"     | 0.15
  normal       | "Normal"   | 1
  fast         | "Fast"     | 4
}

var pace = Pace.normal
var is_paused = false

pub live factor: F32 = if @is_paused { 0 } else { @pace.factor }

pub fn toggle_pause() { @is_paused = not @is_paused }

pub fn choose(chosen: Pace) { (@pace, @is_paused) = (chosen, false) }

pub view PaceButtons() {
  <div class="segmented" role="group" aria-label="Speed">
    <button aria-label="Pause" data-tip="Pause" aria-pressed={@is_paused} on.click={toggle_pause()}>
      <Icon name={icons.pause}/>
    </button>
    for choice in Pace.all {
      <button
        aria-label={choice.label}
        data-tip={choice.label}
        aria-pressed={not @is_paused and @pace == choice}
        on.click={choose(choice)}
      >
        match choice {
          :slow => <Icon name={icons.snail}/>
          :normal => <Icon name={icons.play}/>
          :fast => <Icon name={icons.fast_forward}/>
        }
      </button>
    }
  </div>
}
