// The tick at a time of a day. The days count from 1, as on the page.
pub fn on_day(number: Int, hour: Int, minute: Int) -> Int {
  (number - 1) * ticks_a_day + at(hour, minute)
}

expect on_day(1, 8, 20) == lunches_packed
expect day(on_day(2, 13, 30)) == 2 and text(on_day(2, 13, 30)) == "1:30 pm"
