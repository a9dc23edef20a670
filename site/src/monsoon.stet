// Every second day, a cloudburst floods one of the city's low spots, and closes the links through
// it.
import shading { Vec2, vec2 }
import ./clock
import ./network { Link }
import ./plan { Plan }

pub const flood_radius: F32 = 46
const flood_ticks = 90 * clock.ticks_a_minute

pub table LowSpot | title: Str     | x: F32 | y: F32 | start: Int {
  hindmata        | "Hindmata"     | 1030   | 458    | clock.at(9, 20)
  milan           | "Milan Subway" | 450    | 630    | clock.at(9, 0)
  sion            | "Sion"         | 785    | 400    | clock.at(14, 20)
  haji_ali        | "Haji Ali"     | 1262   | 606    | clock.at(9, 50)
}

// `start` and `end` are ticks.
pub data Flood { spot: LowSpot, start: Int, end: Int }

pub fn flood_at(tick: Int) -> Flood? {
  day = clock.day(tick)
  if day % 2 == 1 { return none }

  spot = LowSpot.all[(day / 2 - 1) % LowSpot.all.size]
  start = (day - 1) * clock.ticks_a_day + spot.start
  if start <= tick < start + flood_ticks {
    Flood { spot, start, end: start + flood_ticks }
  } else {
    none
  }
}

pub fn Flood.center(self) -> Vec2 { vec2(@spot.x, @spot.y) }

pub fn Flood.closes(self, link: Link, plan: Plan) -> Bool {
  plan.distance_to_link(@center(), link) < flood_radius
}
