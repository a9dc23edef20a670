// Where each holder stands on the map, from frame to frame.
import shading { Vec2, clamp, exp, mix, vec2 }
import ./ledger { Tin }
import ./loads { Load }
import ./network { Network }
import ./plots { Backlog }
import ./sorting { Site }
import ./stowage { Stand, crate_pitch, heap_layer, heap_radius, outdoor_scale, waiting_crate_layer }
import ./traffic { Traffic }
import ./yards { Bay, Crate }

// A crate that's carried across a yard closes this much of the gap in a second, as an exponent.
const carrying_rate: F32 = 14

// A pile is drawn at full size, so that tins that are cut off show from far away, until it would
// reach farther than this.
const largest_full_pile: F32 = 36

// `stands` has an entry for each holder, and `crates` lists the holders that are packed crates.
// `first_tins` remembers what each crate held, to tell when it has been packed afresh.
pub type Layout {
  pub readonly stands: List<Stand> = [],
  pub readonly crates: List<Crate> = [],
  pub readonly loads: List<Load> = [],
  first_tins: List<Tin?> = [],
}

pub fn Layout.new() -> Layout { Layout {} }

// `seconds` have passed since the last update, at the speed that the city is running.
pub fn Layout.update(edit self, traffic: Traffic, part_tick: F32, seconds: F32) {
  new_holders = traffic.ledger.contents.size - @stands.size
  @stands.grow_by(new_holders, Stand {})
  @first_tins.grow_by(new_holders, none)
  @crates.clear()

  for doorstep in traffic.doorsteps {
    door = traffic.network.door(doorstep.site)
    stand = Stand {
      at: door.at,
      facing: door.facing,
      arrangement: if door.kind == :lane { :lane } else { :office },
    }

    @stands[doorstep.delivered] = stand
    @stands[doorstep.ready] = stand
  }

  easing = 1 - exp(-seconds * carrying_rate)
  var bays_at = List.filled(traffic.network.places.size, List<Int>())
  for index, bay in traffic.yards.bays {
    if not traffic.network.is_door(bay.at) {
      bays_at[bay.at].push(index)
    } else if bay.tin_count(traffic.ledger) > 0 {
      @pile_up(bay, outside_door(bay, traffic.network), traffic, easing)
    }
  }

  // A door has no yard, so a bicycle rides right up to it.
  var edges = List.filled(traffic.network.site_count(), F32(0))
  for place, bays in bays_at { edges[place] = @lay_out_yard(place, bays, traffic, easing) }

  @loads.clear()
  for index, trip in traffic.trips {
    load =
      Load(traffic.trips, index, traffic.network, edges, F32(traffic.tick - trip.start) + part_tick)
    for berth, crate in trip.crates {
      @carry(crate, load.crate_stand(berth), traffic, max(easing, load.loaded.powi(3)))
    }

    @loads.push(load)
  }
}

// Lays out the bays at a sorting place, and returns how far its yard reaches. Tins that are cut off
// have no way out, so they're piled in the middle.
fn Layout.lay_out_yard(edit self, place: Site, bays: [Int], traffic: Traffic, easing: F32) -> F32 {
  center = traffic.network.position(place)
  var cut_off_radius: F32 = 0, ways = List<(Int, Backlog)>()
  for index in bays {
    bay = traffic.yards.bays[index]
    to = bay.to else {
      cut_off_radius = max(cut_off_radius, @pile_up(bay, center, traffic, easing))
      continue
    }

    way = traffic.network.position(to) - center
    backlog = Backlog {
      bearing: way.y.atan2(way.x),
      carrier: traffic.network.carrier(place, to),
      loose: traffic.ledger.contents[bay.heap].size,
      crates: bay.crates.size,
    }

    ways.push((index, backlog))
  }

  ways.sort_by(((_, backlog)) => backlog.bearing)
  for k, plot in plots.share_out(center, cut_off_radius, ways.map(((_, backlog)) => backlog)) {
    (index, backlog) = ways[k]
    bay = traffic.yards.bays[index]
    (heap, crates) = plot.arrange(backlog)
    @stands[bay.heap] = heap
    for berth, crate in bay.crates { @carry(crate, crates[berth], traffic, easing) }
  }

  plots.edge(cut_off_radius)
}

// Stacks a bay's crates around its heap, and returns how far from `center` they reach.
fn Layout.pile_up(
  edit self,
  bay: Bay,
  center: Vec2,
  traffic: Traffic,
  easing: F32,
) -> ignorable F32 {
  radius = heap_radius(F32(traffic.ledger.contents[bay.heap].size)) + 0.5
  offsets = List.filled_by(bay.crates.size, index => ring_around(index, radius))
  reach = offsets.map(offset => (offset.abs() + crate_pitch / 2).length()).max() else radius
  scale = clamp(largest_full_pile / reach, outdoor_scale, 1)

  @stands[bay.heap] = Stand { at: center, layer: heap_layer, scale }
  for index, crate in bay.crates {
    stand = Stand {
      at: center + offsets[index] * scale,
      arrangement: :crate,
      layer: waiting_crate_layer,
      scale,
    }

    @carry(crate, stand, traffic, easing)
  }

  reach * scale
}

// Tins wait just outside their door, on the side that the bicycle comes from.
fn outside_door(bay: Bay, network: Network) -> Vec2 {
  door = network.position(bay.at)
  to = bay.to else return door
  door + ((network.position(to) - door).normalize() else vec2(1, 0)) * 13
}

// A stack grows by a row and a column in turn, so it stays compact and no crate has to move.
fn stacked(index: Int) -> Vec2 {
  side = F32(index).sqrt().to_int_clamped()
  along = index - side * side
  (column, row) = if along < side { (side, along) } else { (along - side, side) }
  vec2(F32(column), F32(-row)) * crate_pitch
}

// Four stacks, which grow away from a heap in the middle.
fn ring_around(index: Int, heap_radius: F32) -> Vec2 {
  corner = vec2(if index % 2 == 0 { 1 } else { -1 }, if index % 4 < 2 { 1 } else { -1 })
  (stacked(index / 4) + vec2(crate_pitch.x / 2, -crate_pitch.y / 2 - heap_radius)) * corner
}

// Moves a crate `share` of the way to its stand. One that has just been packed starts out there.
fn Layout.carry(edit self, crate: Crate, stand: Stand, traffic: Traffic, share: F32) {
  first_tin = traffic.ledger.contents[crate].first()
  moved: F32 = if replace(edit @first_tins[crate], first_tin) == first_tin { share } else { 1 }
  before = @stands[crate]
  facing = before.facing.mix(stand.facing, moved).normalize() else stand.facing
  @stands[crate] = Stand {
    ..stand,
    at: before.at.mix(stand.at, moved),
    facing,
    scale: mix(before.scale, stand.scale, moved),
  }

  @crates.push(crate)
}

// Where a tin belongs. It may be drawn a little way off, while it catches up after being sorted.
pub fn Layout.position_of(self, tin: Tin, traffic: Traffic) -> Vec2 {
  spot = traffic.ledger.spots[tin]
  @stands[spot.holder].place_of(u32(spot.slot), u32(traffic.lids.goal(tin).seat))
}

pub fn Layout.nearest_tin(self, at: Vec2, traffic: Traffic, within: F32) -> Tin? {
  var nearest: Tin? = none, least = within
  for tin in 0..traffic.ledger.spots.size {
    distance = (@position_of(tin, traffic) - at).length()
    if distance < least { (nearest, least) = (tin, distance) }
  }

  nearest
}
