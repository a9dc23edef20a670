// The lunches on time, late and missed.
pub fn counts(tally: Tally) -> (Int, Int, Int) { (tally.on_time, tally.late, tally.missed) }

test "each lunch is counted once, and only those on time have journeys" {
  var morning = Morning([true, true, true, false])
  expect morning.tally == Tally { missed: 1 } and morning.tally.average_journey() is none

  collected_at = [
    clock.on_day(2, 9, 0), clock.on_day(2, 9, 30), clock.on_day(2, 9, 0), clock.at(9, 0),
  ]
  morning.hand_in([0], collected_at, clock.on_day(2, 10, 0))
  morning.hand_in([1], collected_at, clock.on_day(2, 11, 1))
  morning.hand_in([3], collected_at, clock.on_day(2, 12, 0))
  expect morning.tally.late == 0

  morning.end()
  morning.hand_in([2], collected_at, clock.on_day(2, 14, 0))
  tally = morning.tally
  expect counts(tally) == (2, 1, 1)
  expect tally.average_journey() == 755 and tally.last_arrival == clock.at(11, 1)
}

// These are 0.04, 0.05 and 0.17 minutes.
expect Tally { on_time: 100, journey_ticks: 24 }.average_journey() == 0
expect Tally { on_time: 100, journey_ticks: 30 }.average_journey() == 1
expect Tally { on_time: 1, journey_ticks: 1 }.average_journey() == 2
