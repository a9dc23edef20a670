import ./clock
import ./geometry
import ./lids { Address }
import ./visit { Visit }
import ./world { World }

test "no two tins stand in the same place indoors, and each is inside its own building" {
  var visit = Visit()
  visit.run_until(clock.lunchtime)
  world = visit.world

  var taken = Set<(Int, Int)>()
  for tin, lunch in world.city.lunches {
    at = world.layout.position_of(tin, world.traffic)
    expect (at - world.traffic.network.position(lunch.desk.door)).length() < 13
    taken.add(((at.x * 4).to_int_clamped(), (at.y * 4).to_int_clamped()))
  }

  expect taken.size == 100_000
}

// Where a seat is on the floor plan, worked out without the stowage. Each room has 25 seats, row by
// row. An office has four rows of four rooms, and a lane's ten leave a courtyard in the middle.
fn seat_on_map(address: Address, network: Network) -> Vec2 {
  door = network.door(address.door)
  (room, chair) = (address.seat / 25, address.seat % 25)
  (column, row) = match door.kind {
    :office => (room % 4, room / 4)
    :lane => ([0, 1, 2, 3, 0, 3, 0, 1, 2, 3][room], [0, 0, 0, 0, 1, 1, 2, 2, 2, 2][room])
  }

  middle = if door.kind == :office { vec2(1.5, 1.5) } else { vec2(1.5, 1) }
  on_plan =
    (vec2(F32(column), F32(row)) - middle) * 4.6 + (vec2(F32(chair % 5), F32(chair / 5)) - 2) * 0.86
  door.at + on_plan.rotate(door.facing)
}

// Seats are 0.86 apart.
fn tins_away_from(world: World, seats: [Address]) -> Int {
  var count = 0
  for tin, seat in seats {
    at = world.layout.position_of(tin, world.traffic)
    if not ((at - seat_on_map(seat, world.traffic.network)).length() < 0.01) { count += 1 }
  }

  count
}

test "each tin stands on its own desk at lunchtime, and in its own kitchen by evening" {
  var visit = Visit()
  visit.run_until(clock.lunchtime)
  expect tins_away_from(visit.world, visit.world.city.lunches.map(lunch => lunch.desk)) == 0

  visit.run_until(clock.at(18, 0))
  expect tins_away_from(visit.world, visit.world.city.lunches.map(lunch => lunch.kitchen)) == 0
}

// Only what's cut off makes a yard larger, by the square root of its count. Any crate counts as
// full.
fn is_where_it_says(world: World, tin: Tin) -> Bool {
  (traffic, network) = (world.traffic, world.traffic.network)
  at = world.layout.position_of(tin, traffic)
  match traffic.whereabouts(tin) {
    :indoors(door) => (at - network.position(door)).length() < 13
    :waiting(site, _) => {
      count = traffic.yards.bays
        .filter(bay => (bay.at, bay.to) == (site, none))
        .sum(bay => traffic.ledger.contents[bay.heap].size + bay.crates.size * 50)
      (at - network.position(site)).length() < 25 + F32(count).sqrt() * 1.2
    }
    :riding(_, to) => traffic.trips.any(trip => {
      trip.crates.has(traffic.ledger.spots[tin].holder)
        and geometry.to_segment(at, network.position(trip.from), network.position(to)) < 20
    })
  }
}

test "each holder that has tins is laid out at its door, in its yard or on its way" {
  set_time_limit(120s)
  var visit = Visit()

  // Cutting more and more of the links strands heaps, and crates that are already packed.
  for (hour, links_left) in [(10, 32), (11, 28), (14, 20), (15, 0)] {
    visit.run_until(clock.at(hour, 0))
    visit.edit_plan((edit plan) => plan.links.truncate(Size(links_left)))
    visit.settle()

    world = visit.world
    (ledger, drawn) = (world.traffic.ledger, Set.of(world.layout.crates))
    for holder, tins in ledger.contents {
      is_crate = world.traffic.yards.bays.any(bay => bay.crates.has(holder))
        or world.traffic.trips.any(trip => trip.crates.has(holder))
      expect drawn.has(holder) == is_crate
      if tins.last() is some(tin) { expect is_where_it_says(world, tin) }
    }
  }

  expect visit.world.traffic.yards.bays.any(bay => bay.to is none and not bay.crates.is_empty())
}

test "crates that wait are stacked without overlapping" {
  offsets = List.filled_by(200, index => ring_around(index, 5))
  for index, offset in offsets {
    expect offset.y.abs() > 5
    expect offsets[..index].all(other => (other - offset).length() > 3.7)
  }
}

test "the tins in a heap don't overlap, even at the edge of the largest" {
  for first in [u32(1), u32(99_000)] {
    places = List.filled_by(1000, k => Stand {}.place_of(first + u32(k), 0))
    for index, at in places {
      expect places[..index].all(other => (other - at).length() > 0.58)
    }
  }
}
