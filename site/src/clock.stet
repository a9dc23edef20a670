// The city's clock. It counts ticks of ten seconds from the midnight before the first day.

pub const ticks_a_minute = 6
pub const ticks_an_hour = 60 * ticks_a_minute
pub const ticks_a_day = 24 * ticks_an_hour

pub const lunches_packed = at(8, 20)
pub const lunchtime = at(13, 0)
pub const lunch_over = at(13, 10)

pub fn at(hour: Int, minute: Int) -> Int { hour * ticks_an_hour + minute * ticks_a_minute }

pub fn time_of_day(tick: Int) -> Int { tick % ticks_a_day }

pub fn day(tick: Int) -> Int { tick / ticks_a_day + 1 }

pub fn text(tick: Int) -> Text {
  minutes = time_of_day(tick) / ticks_a_minute
  hour = minutes / 60
  "{(hour + 11) % 12 + 1}:{(minutes % 60).zero_pad(2)} {if hour < 12 { "am" } else { "pm" }}"
}

expect text(at(0, 5)) == "12:05 am" and text(at(12, 0)) == "12:00 pm"
expect text(at(24 + 13, 30)) == "1:30 pm" and day(at(24 + 13, 30)) == 2
