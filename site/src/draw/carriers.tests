// What the carriers hide. This runs their own shader on the CPU, to see where each of them paints.
import ../clock
import ../ledger { Holder }
import ../mumbai { District }
import ../sorting { Site }
import ../visit { Visit }
import ../world { World }
import ./look { seen_from }

const close_up = Look(0.001, 0.001, 0, 12)

fn paints(vehicle: Vehicle, at: Vec2) -> Bool {
  on_vehicle = seen_from(at, vehicle.stand.at, vehicle.stand.facing) / vehicle.stand.scale
  on_vehicle.abs().x <= vehicle.reach().x
    and on_vehicle.abs().y <= vehicle.reach().y
    and vehicle.color_at(on_vehicle, close_up).a > 0
}

// A heap or a crate. `load` is the index of the carrier that it's on, unless it's waiting.
data Pile { stand: Stand, tins: Int, load: Int? = none }

// No tin of the pile is farther than this from its middle.
fn radius(pile: Pile) -> F32 {
  is_heap = pile.stand.arrangement == :heap
  (if is_heap { stowage.heap_radius(F32(pile.tins)) } else { 3.9 }) * pile.stand.scale
}

fn covers(pile: Pile, at: Vec2) -> Bool {
  if pile.stand.arrangement == :heap { return (at - pile.stand.at).length() < radius(pile) }
  to_box(seen_from(at, pile.stand.at, pile.stand.facing) / pile.stand.scale, crate_half_size, 0) < 0
}

fn has_tin_where(pile: Pile, is_there: fn(Vec2) -> Bool) -> Bool {
  for slot in 0..pile.tins {
    if is_there(pile.stand.place_of(u32(slot), 0)) { return true }
  }

  false
}

// What's waiting in a yard, and what's on the trains and handcarts that come and go there.
fn piles_at(place: Site, world: World) -> List<Pile> {
  var holders = List<(Holder, Int?)>()
  for bay in world.traffic.yards.bays {
    if bay.at != place { continue }
    holders.push((bay.heap, none))
    for crate in bay.crates { holders.push((crate, none)) }
  }

  for index in loads_at(place, world) {
    for crate in world.traffic.trips[index].crates { holders.push((crate, index)) }
  }

  holders
    .map(((holder, load)) => Pile {
      stand: world.layout.stands[holder],
      tins: world.traffic.ledger.contents[holder].size,
      load,
    })
    .filter(pile => pile.tins > 0)
}

fn loads_at(place: Site, world: World) -> List<Int> {
  trips = world.traffic.trips
  List.filled_by(trips.size, index => Int(index)).filter(index => {
    trips[index].carrier != :bicycle and (trips[index].from == place or trips[index].to == place)
  })
}

// Two coaches can't cross unless a corner or the nose of one is inside the other.
fn runs_into(coach: Vehicle, other: Vehicle) -> Bool {
  nose: F32 = if coach.is_in_front { 16.5 } else { 11 }
  [vec2(nose, 0), vec2(10.5, 7.8), vec2(10.5, -7.8), vec2(-10.5, 7.8), vec2(-10.5, -7.8)].any(
    part => paints(other, coach.stand.at + part.rotate(coach.stand.facing) * coach.stand.scale)
  )
}

type Overlap = carrier_on_waiting | carrier_on_carried | pile_on_pile | train_on_train

fn overlaps_at(place: Site, world: World) -> List<Overlap> {
  var found = Set<Overlap>()
  piles = piles_at(place, world)
  fleet = loads_at(place, world).flat_map(
    index => vehicles(Load { ..world.layout.loads[index], loaded: 1 }).map(part => (index, part))
  )

  for (index, vehicle) in fleet {
    reach = vehicle.reach().length() * vehicle.stand.scale
    for pile in piles {
      is_close = (pile.stand.at - vehicle.stand.at).length() < radius(pile) + reach
      if is_close and pile.load != index and has_tin_where(pile, at => paints(vehicle, at)) {
        found.add(if pile.load is none { :carrier_on_waiting } else { :carrier_on_carried })
      }
    }

    for (other_index, other) in fleet {
      are_trains = vehicle.carrier == :train and other.carrier == :train and index != other_index
      if are_trains and runs_into(vehicle, other) { found.add(:train_on_train) }
    }
  }

  waiting = piles.filter(pile => pile.load is none)
  for index, pile in waiting {
    for other_index, other in waiting {
      is_close = (pile.stand.at - other.stand.at).length() < radius(pile) + radius(other)
      if is_close and index != other_index and has_tin_where(pile, at => covers(other, at)) {
        found.add(:pile_on_pile)
      }
    }
  }

  found.keys()
}

test "nothing hides the sorting at Dadar, at 9:20, at 10:30, or as the empties come through" {
  var visit = Visit(has_monsoon: true)
  for tick in [clock.at(9, 20), clock.at(10, 30), clock.at(14, 45)] {
    visit.run_until(tick)
    visit.settle()
    expect piles_at(Int(District.dadar), visit.world).count(pile => pile.load is none) > 5
    expect overlaps_at(Int(District.dadar), visit.world) == []
  }
}

test "on the first map, nothing is hidden in any yard at any hour, through each kind of flood" {
  set_time_limit(10m)
  var visit = Visit(has_monsoon: true), busy_moments = 0
  while visit.tick() < clock.on_day(9, 0, 0) {
    // Each frame is seven ticks long, unless the clock is hurrying.
    visit.frame(0.35)
    visit.settle()
    if not visit.world.traffic.trips.is_empty() { busy_moments += 1 }
    for place in District.all {
      expect (place, visit.tick(), overlaps_at(Int(place), visit.world))
        == (place, visit.tick(), [])
    }
  }

  expect busy_moments > 3000
}
