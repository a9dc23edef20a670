// Where a carrier is on its trip, and how its crates lie on it.
import shading { Vec2, mix, saturate, smoothstep, vec2 }
import ./network { Carrier, Network }
import ./stowage { Stand, crate_pitch }
import ./traffic { Trip, loading_ticks }

// A train is made of as many coaches as its load needs. Each is this many crates long.
const coach_rows = 3
pub const coach_pitch: F32 = 23

// `abreast` is how many crates lie side by side. Traffic keeps to the left, by `keep_left`, and
// stops `short_by` from the middle of a site.
table shape_of(carrier: Carrier) -> Shape {
  :bicycle  => Shape { abreast: 1, keep_left: 0, short_by: 9 }
  :handcart => Shape { abreast: 2, keep_left: 4.4, short_by: 16 }
  :train    => Shape { abreast: 4, keep_left: 8.8, short_by: 26 }
}

data Shape { abreast: Int, keep_left: F32, short_by: F32 }

// The middle of a carrier. `loaded` goes from 0 to 1 while it stands at the platform.
pub data Load { at: Vec2, facing: Vec2, carrier: Carrier, crates: Int, loaded: F32, layer: F32 }

// The trip started `elapsed` ticks ago. It passes over the `earlier` trips that are still going.
pub fn Load.new(trip: Trip, network: Network, elapsed: F32, earlier: Int) -> Load {
  (from, to) = (network.position(trip.from), network.position(trip.to))
  facing = (to - from).normalize() else vec2(1, 0)
  shape = shape_of(trip.carrier)
  short_by = min(shape.short_by, (to - from).length() * 0.3)

  share = saturate((elapsed - loading_ticks) / F32(trip.end - trip.start - loading_ticks))
  eased = mix(share, smoothstep(0, 1, share), 0.4)
  at = (from + facing * short_by).mix(to - facing * short_by, eased)
    + left_of(facing) * shape.keep_left
  Load {
    at,
    facing,
    carrier: trip.carrier,
    crates: trip.crates.size,
    loaded: saturate(elapsed / loading_ticks),
    layer: 0.3 + F32(earlier) * 1e-5,
  }
}

pub fn left_of(facing: Vec2) -> Vec2 { -facing.perpendicular() }

// A bicycle or a handcart counts as one coach.
pub fn Load.coaches(self) -> Int {
  if @carrier == :train { @crates.ceil_div(coach_rows * shape_of(:train).abreast) } else { 1 }
}

// The first coach is the one in front.
pub fn Load.coach_position(self, coach: Int) -> Vec2 {
  @at + @facing * ((F32(@coaches() - 1) / 2 - F32(coach)) * coach_pitch)
}

pub fn Load.crate_stand(self, index: Int) -> Stand {
  abreast = shape_of(@carrier).abreast
  rows = if @carrier == :train { coach_rows } else { @carrier.crates / abreast }
  (row, column) = (index / abreast, index % abreast)
  offset =
    vec2(F32(rows - 1) / 2 - F32(row % rows), F32(column) - F32(abreast - 1) / 2) * crate_pitch
  Stand {
    at: @coach_position(row / rows) + offset.rotate(@facing),
    facing: @facing,
    arrangement: :crate,
    layer: @layer + 3e-6,
  }
}
