// Where each holder stands on the map, from frame to frame.
import shading { Vec2, exp, vec2 }
import ./ledger { Tin }
import ./loads { Load, left_of }
import ./network { Network }
import ./stowage { Stand, crate_pitch, heap_radius }
import ./traffic { Traffic }
import ./yards { Bay, Crate }

// A crate that's carried across a yard closes this much of the gap in a second, as an exponent.
const carrying_rate: F32 = 14

// `stands` has an entry for each holder, and `crates` lists the holders that are packed crates.
// `first_tins` remembers what each crate held, to tell when it has been packed afresh.
pub type Layout {
  pub readonly stands: List<Stand> = [],
  pub readonly crates: List<Crate> = [],
  pub readonly loads: List<Load> = [],
  first_tins: List<Tin?> = [],
}

pub fn Layout.new() -> Layout { Layout {} }

// `seconds` have passed since the last update, at the speed that the city is running.
pub fn Layout.update(edit self, traffic: Traffic, part_tick: F32, seconds: F32) {
  new_holders = traffic.ledger.contents.size - @stands.size
  @stands.grow_by(new_holders, Stand {})
  @first_tins.grow_by(new_holders, none)
  @crates.clear()

  for doorstep in traffic.doorsteps {
    door = traffic.network.door(doorstep.site)
    stand = Stand {
      at: door.at,
      facing: door.facing,
      arrangement: if door.kind == :lane { :lane } else { :office },
    }

    @stands[doorstep.delivered] = stand
    @stands[doorstep.ready] = stand
  }

  easing = 1 - exp(-seconds * carrying_rate)
  for bay in traffic.yards.bays { @lay_out_bay(bay, traffic, easing) }

  @loads.clear()
  for index, trip in traffic.trips {
    load = Load(trip, traffic.network, F32(traffic.tick - trip.start) + part_tick, index)
    for slot, crate in trip.crates {
      @carry(crate, load.crate_stand(slot), traffic, max(easing, load.loaded.powi(3)))
    }

    @loads.push(load)
  }
}

// A heap lies to the left of the way out, with the crates stacked beyond it. Tins that are cut off
// have no way out, so they're heaped in the middle.
fn Layout.lay_out_bay(edit self, bay: Bay, traffic: Traffic, easing: F32) {
  loose = traffic.ledger.contents[bay.heap].size
  if loose == 0 and bay.crates.is_empty() { return }

  radius = heap_radius(F32(loose))
  (center, facing) = (traffic.network.position(bay.at), way_out(bay, traffic.network))
  heap = match bay.to {
    none => Vec2.zero()
    some(to) if traffic.network.carrier(bay.at, to) == :bicycle => vec2(13 + radius, 0)
    some(_) => vec2(10 + radius * 0.6, -9 - radius * 0.8)
  }

  @stands[bay.heap] = Stand { at: center + heap.rotate(facing), layer: 0.15 }
  for index, crate in bay.crates {
    offset = if bay.to is none {
      ring_around(index, radius)
    } else {
      heap + vec2(radius + 4, 0) + stacked(index)
    }

    @carry(
      crate,
      Stand { at: center + offset.rotate(facing), facing, arrangement: :crate, layer: 0.2 },
      traffic,
      easing,
    )
  }
}

fn way_out(bay: Bay, network: Network) -> Vec2 {
  to = bay.to else return vec2(1, 0)
  (network.position(to) - network.position(bay.at)).normalize() else vec2(1, 0)
}

// A stack grows by a row and a column in turn, so it stays compact and no crate has to move.
fn stacked(index: Int) -> Vec2 {
  side = F32(index).sqrt().to_int_clamped()
  along = index - side * side
  (column, row) = if along < side { (side, along) } else { (along - side, side) }
  vec2(F32(column), F32(-row)) * crate_pitch
}

// Four stacks, which grow away from a heap in the middle.
fn ring_around(index: Int, heap_radius: F32) -> Vec2 {
  corner = vec2(if index % 2 == 0 { 1 } else { -1 }, if index % 4 < 2 { 1 } else { -1 })
  (stacked(index / 4) + vec2(crate_pitch.x / 2, -crate_pitch.y / 2 - heap_radius)) * corner
}

// Moves a crate `share` of the way to its stand. One that has just been packed starts out there.
fn Layout.carry(edit self, crate: Crate, stand: Stand, traffic: Traffic, share: F32) {
  first_tin = traffic.ledger.contents[crate].first()
  moved: F32 = if replace(edit @first_tins[crate], first_tin) == first_tin { share } else { 1 }
  before = @stands[crate]
  facing = before.facing.mix(stand.facing, moved).normalize() else stand.facing
  @stands[crate] = Stand { ..stand, at: before.at.mix(stand.at, moved), facing }
  @crates.push(crate)
}

// Where a tin belongs. It may be drawn a little way off, while it catches up after being sorted.
pub fn Layout.position_of(self, tin: Tin, traffic: Traffic) -> Vec2 {
  spot = traffic.ledger.spots[tin]
  @stands[spot.holder].place_of(u32(spot.slot), u32(traffic.lids.goal(tin).seat))
}

pub fn Layout.nearest_tin(self, at: Vec2, traffic: Traffic, within: F32) -> Tin? {
  var nearest: Tin? = none, least = within
  for tin in 0..traffic.ledger.spots.size {
    distance = (@position_of(tin, traffic) - at).length()
    if distance < least { (nearest, least) = (tin, distance) }
  }

  nearest
}
