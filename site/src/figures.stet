// How a morning's figures are written.
import ./clock

// This stands for a figure that a morning doesn't have.
pub const dash = "–"

pub fn minutes(tenths: Int?) -> Text {
  length = tenths else return dash
  "{length / 10}.{length % 10} min"
}

pub fn time(tick: Int?) -> Text { tick.map(clock.text) else dash }

expect minutes(958) == "95.8 min" and minutes(1000) == "100.0 min" and minutes(none) == "–"
expect time(clock.at(12, 39) + 5) == "12:39 pm" and time(none) == "–"
