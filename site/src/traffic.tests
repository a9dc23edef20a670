import shading { vec2 }
import ./city
import ./ledger { Tin }
import ./morning { Tally, counts }
import ./plan { Plan }
import ./village { Meddling, change_map, tin_count }

// The door that each tin is at, leaving out those that aren't at one.
fn doors_holding(traffic: Traffic) -> List<Site> {
  traffic.ledger.spots.filter_map(spot => {
    traffic.doorsteps.first_where(
      step => spot.holder == step.delivered or spot.holder == step.ready
    )?.site
  })
}

// The next site toward a door, worked out from the tree and without any marks.
fn next_toward(traffic: Traffic, site: Site, door: Site) -> Site? {
  nodes = traffic.yards.hierarchy.nodes
  var below = door
  while nodes[below].parent is some(above) {
    if above == site { return below }
    below = above
  }

  nodes[site].parent
}

// A crate as it was packed. `sorted_at` is the site where it's about to be sorted, if any.
data Packed { crate: Crate, tins: List<Tin>, sorted_at: Site? }

fn packed(traffic: Traffic, crates: [Crate], sorted_at: Site?) -> List<Packed> {
  crates.map(crate => Packed { crate, tins: traffic.ledger.contents[crate], sorted_at })
}

// Checks that a crate was opened just if it was sorted where its tins part, or came to their door.
// It also checks that every tin is still counted.
fn check_crates(traffic: Traffic, before: [Packed]) {
  for was in before {
    expect 0 < was.tins.size <= 50
    is_opened = was.sorted_at is some(site) and do_part(traffic, was.tins, site)
    expect traffic.ledger.contents[was.crate] == (if is_opened { List<Tin>() } else { was.tins })
  }

  census = traffic.census()
  expect census.at_home + census.on_the_way + census.at_desks + census.cut_off == tin_count
}

fn do_part(traffic: Traffic, tins: [Tin], site: Site) -> Bool {
  doors = tins.map(tin => traffic.lids.goal(tin).door)
  doors.all(door => door == site)
    or Set.of(doors.map(door => next_toward(traffic, site, door))).size > 1
}

// A step sorts the crates that arrive, and no others.
fn checked_step(edit traffic: Traffic) {
  waiting = traffic.yards.bays.flat_map(bay => packed(traffic, bay.crates, none))
  riding = traffic.trips.flat_map(
    trip => packed(traffic, trip.crates, if trip.end == traffic.tick + 1 { trip.to } else { none })
  )

  traffic.step()
  check_crates(traffic, waiting + riding)
}

fn checked_steps_to(edit traffic: Traffic, end: Int) {
  while traffic.tick < end { checked_step(edit traffic) }
}

// A change of the map sorts the crates that are waiting, and no others.
fn checked_change(edit traffic: Traffic, make_change: fn(edit Plan)) {
  waiting = traffic.yards.bays.flat_map(bay => packed(traffic, bay.crates, bay.at))
  riding = traffic.trips.flat_map(trip => packed(traffic, trip.crates, none))

  change_map(edit traffic, make_change)
  check_crates(traffic, waiting + riding)
}

fn are_all_at_their_desks(traffic: Traffic) -> Bool {
  doors_holding(traffic) == List.filled_by(tin_count, tin => 7 + tin % 2)
}

fn are_all_home(traffic: Traffic) -> Bool {
  doors_holding(traffic) == List.filled_by(tin_count, tin => 5 + tin / 120)
}

test "each day, every tin is at its own desk for lunch, and in its own kitchen by evening" {
  var traffic = village.traffic()
  for day in 1..=2 {
    checked_steps_to(edit traffic, clock.on_day(day, 13, 0))
    expect are_all_at_their_desks(traffic)
    expect counts(traffic.morning.tally) == (tin_count, 0, 0)
    expect traffic.score.opened > 0 and traffic.score.passed > 0
    checked_steps_to(edit traffic, clock.on_day(day, 19, 0))
    expect are_all_home(traffic)
  }
}

test "a lane is collected room by room, on later days too" {
  var traffic = village.traffic()
  checked_steps_to(edit traffic, clock.on_day(2, 8, 0))
  while traffic.doorsteps[0].tin_count(traffic.ledger) == 120 { traffic.step() }
  expect traffic.ledger.contents[traffic.doorsteps[0].ready]
    == List.filled_by(70, seat => Int(seat))
}

test "an empty comes home by the stages that it went out by" {
  var traffic = village.traffic(), stages = List<Text>()
  while traffic.tick < clock.at(19, 0) {
    traffic.step()
    trip = traffic.trips.first_where(trip => trip.crates.has(traffic.ledger.spots[0].holder))
      else continue
    if trip.start == traffic.tick - 1 { stages.push("{trip.carrier.name} to {trip.to}") }
  }

  expect stages[..5].join(", ")
    == "bicycle to 0, handcart to 1, train to 2, train to 3, bicycle to 7"
  expect stages[5..].join(", ")
    == "bicycle to 3, train to 2, train to 1, handcart to 0, bicycle to 5"
}

test "tins that are cut off wait, and go on late once there's a way" {
  var traffic = village.traffic()
  checked_change(edit traffic, (edit plan) => plan.cut_link(3, 4))
  checked_steps_to(edit traffic, clock.on_day(1, 13, 0))
  expect traffic.census() == Census { at_desks: 120, cut_off: 120 }
  expect counts(traffic.morning.tally) == (120, 120, 0)

  checked_change(edit traffic, (edit plan) => plan.draw_link(2, 4))
  checked_steps_to(edit traffic, clock.on_day(1, 22, 0))
  expect counts(traffic.morning.tally) == (120, 120, 0)
  expect are_all_home(traffic)
}

test "a tin that has waited overnight misses the day, even if it comes before one o'clock" {
  var traffic = village.traffic()
  checked_change(edit traffic, (edit plan) => plan.cut_link(3, 4))
  checked_steps_to(edit traffic, clock.on_day(2, 9, 0))
  checked_change(edit traffic, (edit plan) => plan.draw_link(3, 4))
  checked_steps_to(edit traffic, clock.on_day(2, 13, 0))
  expect are_all_at_their_desks(traffic)
  expect counts(traffic.morning.tally) == (120, 0, 120)
}

test "tins wait at their own door if no bicycle can reach it" {
  var traffic = village.traffic()
  checked_change(edit traffic, (edit plan) => {
    for place in 0..2 { plan.places[place].at = vec2(260, F32(place) * -20) }
  })

  checked_steps_to(edit traffic, clock.on_day(1, 13, 0))
  expect traffic.census() == Census { at_desks: 120, cut_off: 120 }
  expect traffic.yards.bays[yards.bay_index(5, :up)].tin_count(traffic.ledger) == 120
}

test "crates that are cut off stay shut when the map is mended, and go on as they are" {
  var traffic = village.traffic()
  checked_change(edit traffic, (edit plan) => plan.cut_link(1, 2))
  checked_steps_to(edit traffic, clock.on_day(1, 12, 0))
  expect traffic.yards.bays.sum(bay => bay.crates.size) > 0

  checked_change(edit traffic, (edit plan) => plan.draw_link(1, 3))
  expect traffic.yards.bays.sum(bay => bay.crates.size) > 0
  checked_steps_to(edit traffic, clock.on_day(1, 22, 0))
  expect are_all_home(traffic)
}

fn meddle(edit traffic: Traffic, meddling: Meddling) {
  checked_change(edit traffic, (edit plan) => meddling.apply(edit plan))
}

test "after any meddling, a mended network brings every tin to its desk and home" (
  steps: List<(u8, Meddling)>,
) {
  set_time_limit(120s)
  var traffic = village.traffic()
  for (ticks, meddling) in steps {
    for _ in 0..ticks { checked_step(edit traffic) }
    meddle(edit traffic, meddling)
  }

  checked_change(edit traffic, (edit plan) => { plan = village.first_plan() })
  day = clock.day(traffic.tick) + 2
  checked_steps_to(edit traffic, clock.on_day(day, 13, 0))
  expect are_all_at_their_desks(traffic)
  checked_steps_to(edit traffic, clock.on_day(day, 19, 0))
  expect are_all_home(traffic)
}

// The sites that each tin is carried to before the second morning, starting from its kitchen. It
// checks that each carrier leaves from where its tins are, by a link or on a door's round.
fn journeys(edit traffic: Traffic) -> List<List<Site>> {
  var visited = traffic.lids.lunches.map(lunch => [lunch.kitchen.door].list())
  while traffic.tick < clock.on_day(2, 8, 0) {
    traffic.step()
    for trip in traffic.trips {
      if trip.start != traffic.tick - 1 { continue }
      expect 0 < trip.crates.size <= trip.carrier.crates
      expect traffic.network.has_link(trip.from, trip.to) == (trip.carrier != :bicycle)
      for tin in trip.crates.flat_map(crate => copy traffic.ledger.contents[crate]) {
        expect visited[tin].last() == trip.from
        visited[tin].push(trip.to)
      }
    }
  }

  visited
}

// Through the tree to the desk and back by the same sites, or else as far as there's a way.
fn round_trip(traffic: Traffic, lunch: Lunch) -> List<Site> {
  var way_out: List<Site> = [lunch.kitchen.door], site = lunch.kitchen.door
  while site != lunch.desk.door {
    site = next_toward(traffic, site, lunch.desk.door) else return way_out
    way_out.push(site)
  }

  way_out + way_out.reversed()[1..]
}

fn check_journeys(edit traffic: Traffic) {
  for tin, journey in journeys(edit traffic) {
    expect journey == round_trip(traffic, traffic.lids.lunches[tin])
  }
}

test "each of the city's tins goes through the tree to its desk, and retraces every stage" {
  set_time_limit(120s)
  built = city.build()
  var traffic = Traffic(built.network, built.lunches)
  check_journeys(edit traffic)
  expect traffic.census() == Census { at_home: 100_000 }
}

test "on any map, each tin retraces its way out, or waits at the top of its own tree" (
  meddlings: List<Meddling>,
) {
  set_time_limit(120s)
  var traffic = village.traffic()
  for meddling in meddlings { meddle(edit traffic, meddling) }
  check_journeys(edit traffic)

  for tin, lunch in traffic.lids.lunches {
    last = round_trip(traffic, lunch).last() else panic("it starts somewhere")
    expect traffic.whereabouts(tin)
      == if traffic.lids.shows_desk[tin] {
        Whereabouts.waiting(at: last, to: none)
      } else {
        Whereabouts.indoors(door: lunch.kitchen.door)
      }
  }
}

// Keeps a tally of its own, by watching the doors. `due` has the lunches that were packed today and
// haven't come yet, each with the tick when it was last seen in its kitchen.
data Watcher {
  due: Map<Tin, Int> = Map.of(List.filled_by(tin_count, tin => Int(tin)), tin => (tin, 0)),
  tally: Tally = Tally {},
}

fn tins_at(doors: [Doorstep], traffic: Traffic) -> List<Tin> {
  doors.flat_map(
    door => traffic.ledger.contents[door.delivered] + traffic.ledger.contents[door.ready]
  )
}

fn Watcher.step(edit self, edit traffic: Traffic) {
  for tin in tins_at(traffic.doorsteps[..2], traffic) {
    if @due.has(tin) { @due[tin] = traffic.tick }
  }

  traffic.step()
  time = clock.time_of_day(traffic.tick)
  for tin in tins_at(traffic.doorsteps[2..], traffic) {
    collected = @due.swap_remove(tin) else continue
    @tally.on_time += 1
    @tally.journey_ticks += traffic.tick - collected
    @tally.last_arrival = time
  }

  if time == clock.at(13, 0) { @tally.late = replace(edit @due, Map()).size }
  if time == clock.at(8, 20) {
    @due = Map.of(tins_at(traffic.doorsteps[..2], traffic), tin => (tin, traffic.tick))
    @tally = Tally { missed: tin_count - @due.size }
  }

  expect traffic.morning.tally == @tally
}

type Hours = Int where 0 <= it <= 30

test "at every tick, the lunches on time, late and missed, and their journeys, are as the doors show" (
  before: Hours,
  meddlings: List<Meddling>,
  lasting: Hours,
) {
  set_time_limit(120s)
  var traffic = village.traffic(), watcher = Watcher {}
  for _ in 0..clock.at(before, 0) { watcher.step(edit traffic) }
  for meddling in meddlings { meddle(edit traffic, meddling) }
  for _ in 0..clock.at(lasting, 0) { watcher.step(edit traffic) }
  checked_change(edit traffic, (edit plan) => { plan = village.first_plan() })
  for _ in 0..clock.at(5, 0) { watcher.step(edit traffic) }
}

// The village's middle link is cut, and is mended at this tick. The watcher looks on until `end`.
fn watch_mending(cut: Int, mended: Int, end: Int) -> Tally {
  var traffic = village.traffic(), watcher = Watcher {}
  while traffic.tick < end {
    if traffic.tick == cut {
      checked_change(edit traffic, (edit plan) => plan.cut_link(1, 2))
    }

    if traffic.tick == mended {
      checked_change(edit traffic, (edit plan) => plan.draw_link(1, 2))
    }

    watcher.step(edit traffic)
  }

  watcher.tally
}

test "a lunch that comes on the stroke of one is on time, and one that comes a tick later is late" {
  set_time_limit(120s)
  tallies =
    List.filled_by(360, k => watch_mending(clock.at(8, 20), clock.at(11, 30) + k, clock.at(13, 1)))
  expect tallies[0].late == 0 and tallies.last()?.on_time == 0
  expect tallies.filter_map(tally => tally.last_arrival).max() == clock.at(13, 0)
}

test "an empty that's still on its way home at 8:20 misses the day" {
  tally = watch_mending(clock.at(13, 0), clock.on_day(2, 8, 10), clock.on_day(2, 14, 0))
  expect tally == Tally { missed: tin_count }
}
