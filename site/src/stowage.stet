// How tins are arranged in whatever holds them. The GPU uses this to draw them, and the CPU to find
// the one under the pointer.
import shading { Vec2, direction, exp, random, sqrt, vec2 }

// A building is made of square rooms, each with five rows of five seats.
pub const seat_pitch: F32 = 0.86
pub const room_pitch: F32 = 4.6

// A crate has five rows of ten tins.
pub const packed_pitch: F32 = 0.62
pub const crate_half_size = vec2(3.35, 1.8)
pub const crate_pitch = vec2(6.9, 3.8)

// Heaps, crates and carriers are drawn at this share of their size. At full size, a busy link has
// no room for its carriers unless they lie on each other, or on the yards.
pub const outdoor_scale: F32 = 0.5

// Turning by this much for each tin packs a heap evenly, like the seeds of a sunflower. A whole
// turn is 2^32, so the angle stays exact however large the heap grows.
const golden_turn: u32 = 1_640_531_527
const radians_a_step: F32 = 1.4629181e-9

// The layers, from 0 at the ground to 1 at the top. Each thing hides what's in a lower one.
pub const indoor_layer: F32 = 0.1
pub const heap_layer: F32 = 0.15
pub const waiting_crate_layer: F32 = 0.2
pub const link_layer: F32 = 0.3  // Trains and handcarts.
pub const bicycle_layer: F32 = 0.5
pub const midair_layer: F32 = 0.9

// Each trip is this much above the one before, so a later carrier passes over an earlier one.
pub const trip_layer_step: F32 = 1e-5

// A crate is this much above its carrier, and a tin this much above whatever holds it. That's
// enough for the GPU to tell them apart, and the two together are less than a trip's step, so a
// passing carrier hides all of another's load.
pub const resting_layer_step: F32 = 3e-6

expect resting_layer_step * 2 < trip_layer_step

pub type Arrangement = lane | office | heap | crate

// Where a holder is, and which way it's turned. `scale` is the share of its full size at which
// it's drawn.
pub data Stand {
  at: Vec2 = Vec2.zero(),
  facing: Vec2 = vec2(1, 0),
  arrangement: Arrangement = :heap,
  layer: F32 = indoor_layer,
  scale: F32 = 1,
}

// Indoors a tin goes by its seat, and elsewhere by its slot.
pub fn Stand.place_of(self, slot: u32, seat: u32) -> Vec2 {
  offset = match @arrangement {
    :lane => seat_offset(lane_room(seat / 25), seat)
    :office => seat_offset(vec2(F32(seat / 25 % 4), F32(seat / 100)) - 1.5, seat)
    :heap => direction(F32(slot *% golden_turn) * radians_a_step) * heap_radius(F32(slot))
    :crate => vec2(F32(slot / 5) - 4.5, F32(slot % 5) - 2) * packed_pitch
  }

  @at + offset.rotate(@facing) * @scale
}

// Tins are drawn a little larger where they have more room.
pub fn Stand.tin_radius(self) -> F32 {
  if @arrangement is :lane | :office { 0.4 } else { 0.3 * @scale }
}

pub fn heap_radius(count: F32) -> F32 { sqrt(count + 0.5) * packed_pitch * 0.61 }

// A lane's ten houses stand around a courtyard, in rows of four, two and four.
fn lane_room(house: u32) -> Vec2 {
  cell = if house < 5 { house } else { house +% 2 }
  vec2(F32(cell % 4) - 1.5, F32(cell / 4) - 1)
}

fn seat_offset(room: Vec2, seat: u32) -> Vec2 {
  room * room_pitch + (vec2(F32(seat % 5), F32(seat / 5 % 5)) - 2) * seat_pitch
}

// A tin that changes holders lags behind its new place, and then catches up. This is the share of
// the lag that's left after some seconds. Each tin has its own pace, so a crate empties in a
// stream.
pub fn lag_left(tin: Int, seconds: F32) -> F32 { exp(-seconds * (4 + random(tin) * 9)) }

// Each tin also swerves a little to one side.
pub fn catch_up(lag: Vec2, tin: Int, left: F32) -> Vec2 {
  swerve = (random(tin +% 1) - 0.5) * (1 - left) * 0.7
  (lag + lag.perpendicular() * swerve) * left
}
