// Where a carrier is on its trip, and how its crates lie on it.
import shading { Vec2, saturate, vec2 }
import ./network { Carrier, Network }
import ./stowage { Stand, crate_pitch, outdoor_scale }
import ./traffic { Trip, loading_ticks }

// A train is made of as many coaches as its load needs. Each is this many crates long.
const coach_rows = 3
const coach_pitch: F32 = 23

// `abreast` is how many crates lie side by side. A carrier reaches `ahead` of its first coach's
// middle and `behind` its last one's, at full size. Traffic keeps to the left, by `keep_left`, and
// stops `short_by` from the edge of a yard, where neighboring links have drawn far enough apart.
table shape_of(carrier: Carrier) -> Shape {
  :bicycle  => Shape { abreast: 1, ahead: 10.3, behind: 4.7, keep_left: 0, short_by: 0 }
  :handcart => Shape { abreast: 4, ahead: 12.2, behind: 10.7, keep_left: 4.5, short_by: 1 }
  :train    => Shape { abreast: 4, ahead: 17.2, behind: 11.2, keep_left: 8.4, short_by: 14 }
}

data Shape { abreast: Int, ahead: F32, behind: F32, keep_left: F32, short_by: F32 }

// The middle of a carrier. `loaded` goes from 0 to 1 while it stands at the platform.
pub data Load { at: Vec2, facing: Vec2, carrier: Carrier, crates: Int, loaded: F32, layer: F32 }

// The trip at this index started `elapsed` ticks ago. `edges` says how far each site's yard
// reaches.
pub fn Load.new(trips: [Trip], index: Int, network: Network, edges: [F32], elapsed: F32) -> Load {
  trip = trips[index]
  (from, to) = (network.position(trip.from), network.position(trip.to))
  facing = (to - from).normalize() else vec2(1, 0)
  shape = shape_of(trip.carrier)
  half_train = F32(coaches_for(trip.carrier, trip.crates.size) - 1) / 2 * coach_pitch
  start = edges[trip.from] + shape.short_by + (half_train + shape.behind) * outdoor_scale
  stop = edges[trip.to] + shape.short_by + (half_train + shape.ahead) * outdoor_scale

  // Where two yards are too close for that, it runs into them.
  squeeze = min(1, (to - from).length() * 0.9 / (start + stop))
  (first, last) = (from + facing * (start * squeeze), to - facing * (stop * squeeze))
  aside = if is_chased(trip, trips[index + 1..]) { 0 } else { shape.keep_left }

  // A bicycle passes over whatever crosses its way.
  lowest = if trip.carrier == :bicycle { stowage.bicycle_layer } else { stowage.link_layer }
  Load {
    at: first.mix(last, progress(trip, elapsed)) + left_of(facing) * aside,
    facing,
    carrier: trip.carrier,
    crates: trip.crates.size,
    loaded: saturate(elapsed / loading_ticks),
    layer: lowest + F32(index) * stowage.trip_layer_step,
  }
}

// When a flood turns the hierarchy around, a train may leave hard on the heels of another. The
// first then runs down the middle, between the tracks.
fn is_chased(trip: Trip, later: [Trip]) -> Bool {
  trip.carrier == :train and later.any(next => {
    (next.from, next.to) == (trip.from, trip.to) and next.start - trip.start < trip.carrier.headway
  })
}

// From 0 to 1. A carrier makes up its loading time before the next can come to the platform, and
// then keeps a steady pace, so the two are never closer than a headway's run.
fn progress(trip: Trip, elapsed: F32) -> F32 {
  (headway, whole) = (F32(trip.carrier.headway), F32(trip.end - trip.start))
  caught_up = min(headway, whole)
  saturate(
    min(elapsed, (elapsed - loading_ticks) * caught_up / (caught_up - loading_ticks)) / whole
  )
}

fn left_of(facing: Vec2) -> Vec2 { -facing.perpendicular() }

// A bicycle or a handcart counts as one coach.
fn coaches_for(carrier: Carrier, crates: Int) -> Int {
  if carrier == :train { crates.ceil_div(coach_rows * shape_of(:train).abreast) } else { 1 }
}

pub fn Load.coaches(self) -> Int { coaches_for(@carrier, @crates) }

// The first coach is the one in front.
pub fn Load.coach_position(self, coach: Int) -> Vec2 {
  @at + @facing * ((F32(@coaches() - 1) / 2 - F32(coach)) * coach_pitch * outdoor_scale)
}

pub fn Load.crate_stand(self, index: Int) -> Stand {
  abreast = shape_of(@carrier).abreast
  rows = if @carrier == :train { coach_rows } else { @carrier.crates / abreast }
  (row, column) = (index / abreast, index % abreast)
  offset =
    vec2(F32(rows - 1) / 2 - F32(row % rows), F32(column) - F32(abreast - 1) / 2) * crate_pitch
  Stand {
    at: @coach_position(row / rows) + offset.rotate(@facing) * outdoor_scale,
    facing: @facing,
    arrangement: :crate,
    layer: @layer + stowage.resting_layer_step,
    scale: outdoor_scale,
  }
}
