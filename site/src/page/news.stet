// The day's news, as toasts, and the switch for the monsoon.
import icons { Icon }
import widgets/toasts
import ../city { tin_count }
import ../clock
import ../report { Report }

pub var has_monsoon = true

// Tells of whatever happened between two frames.
pub fn announce(before: Report, now: Report) {
  if now.flood is some(flood) and before.flood is none {
    toasts.show(
      "A cloudburst has flooded {flood.spot.title}. Links through the water are closed until {clock.text(flood.end)}.",
      kind: :warning,
      duration: 12s,
    )
  }

  if clock.time_of_day(before.tick) <= clock.lunchtime < clock.time_of_day(now.tick) {
    missing = tin_count - now.tally.on_time
    if missing <= 0 {
      toasts.show("It's one o'clock, and every lunch is on its desk.", kind: :success, duration: 8s)
    } else {
      toasts.show(
        "It's one o'clock, and {missing.with_commas()} of the lunches didn't come in time.",
        kind: :warning,
        duration: 8s,
      )
    }
  }
}

pub view MonsoonButton() {
  <button
    aria-label="Monsoon"
    data-tip="Monsoon: a flood every second day"
    aria-pressed={@has_monsoon}
    on.click={@has_monsoon = not @has_monsoon}
  >
    <Icon name={icons.cloud_rain}/>
  </button>
}
