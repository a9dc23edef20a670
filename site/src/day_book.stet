// The record of the last mornings.
import ./city { tin_count }
import ./clock
import ./morning { Tally }

const mornings_kept = 14

// `had_flood` is true if a flood closed a link during the morning, and `was_changed` if the user
// changed the map.
pub data Entry { day: Int, tally: Tally, had_flood: Bool, was_changed: Bool }

// The `entries` are newest first. The other fields are the notes for the next one.
pub type DayBook {
  pub readonly entries: List<Entry> = [],
  had_flood: Bool = false,
  was_changed: Bool = false,
}
  claim every entry in @entries { entry.tally.accounts_for(tin_count) }

pub fn DayBook.new() -> DayBook { DayBook {} }

// What happens outside a morning isn't noted.
pub fn DayBook.note(edit self, tick: Int, is_flooded: Bool, is_changed: Bool) {
  if not (clock.lunches_packed <= clock.time_of_day(tick) < clock.lunchtime) { return }
  if is_flooded { @had_flood = true }
  if is_changed { @was_changed = true }
}

pub fn DayBook.add(edit self, day: Int, tally: Tally) {
  proved require tally.accounts_for(tin_count)

  // The older entries stay as they were, until they're more than 14 mornings back.
  claim @entries.first() is some(entry) and entry.day == day and entry.tally == tally
  claim @entries[1..] == (old @entries)[..min(old @entries.size, 13)]

  @entries.insert(0, Entry { day, tally, had_flood: @had_flood, was_changed: @was_changed })
  @entries.truncate(mornings_kept)
  (@had_flood, @was_changed) = (false, false)
}
