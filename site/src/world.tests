import random
import shading { vec2 }
import ./mumbai { District }
import ./report { Report }
import ./traffic { Census }
import ./visit { Visit }

test "the night passes in seconds" {
  var visit = Visit(), seconds = 0
  visit.run_until(clock.at(19, 0))
  while visit.tick() < clock.on_day(2, 7, 0) {
    visit.frame(1)
    seconds += 1
  }

  expect 5 <= seconds <= 8
}

test "with every link cut, or every place in one corner, the tins wait, and all go on afterward" {
  set_time_limit(5m)
  var visit = Visit()
  visit.edit_plan((edit plan) => plan.links.clear())
  visit.run_until(clock.on_day(2, 12, 0))
  census = visit.world.traffic.census()
  expect census.on_the_way == 0 and census.cut_off > 90_000

  visit.edit_plan((edit plan) => {
    plan = mumbai.first_plan
    for edit place in plan.places { place.at = vec2(0, 0) }
  })

  visit.run_until(clock.on_day(3, 12, 0))
  expect visit.world.traffic.census().cut_off == 100_000

  visit.reset()
  visit.run_until(clock.on_day(5, 13, 0))
  expect visit.world.traffic.census() == Census { at_desks: 100_000 }
}

test "one long chain of places makes long codes and great jams, but loses nothing" {
  set_time_limit(5m)
  var visit = Visit()
  visit.edit_plan((edit plan) => {
    plan.links = List.filled_by(plan.places.size - 1, from => Link { from, to: from + 1 })
  })

  visit.run_until(clock.on_day(2, 13, 0))
  report = Report(visit.world)
  expect report.longest_code == 18 and report.tally.on_time < 90_000 and report.census.cut_off == 0

  visit.reset()
  visit.run_until(clock.on_day(4, 13, 0))
  expect visit.world.traffic.census() == Census { at_desks: 100_000 }
}

test "after each kind of flood, every tin is home before morning" {
  set_time_limit(5m)
  var visit = Visit(has_monsoon: true)
  for day in [3, 5, 7, 9] {
    visit.run_until(clock.on_day(day, 5, 0))
    expect visit.world.traffic.census() == Census { at_home: 100_000 }
  }
}

test "places that serve no door make no code longer" {
  var world = World(), plan = mumbai.first_plan

  // These three are dragged out to sea, where they hang from Churchgate in a string.
  (colaba, nariman, ballard) = (Int(District.colaba), Int(District.nariman), Int(District.ballard))
  plan.places[colaba].at = vec2(1680, 0)
  plan.places[nariman].at = vec2(1680, 900)
  plan.places[ballard].at = vec2(1500, 0)
  plan.cut_link(Int(District.churchgate), nariman)
  plan.cut_link(Int(District.fort), ballard)
  plan.draw_link(colaba, nariman)
  plan.draw_link(nariman, ballard)
  world.adopt(plan)
  expect Report(world).longest_code == 4
  expect Report(world).labels[Int(District.dadar)].sign is none
}

test "the longest code is that of some tin's lid, as more and more places are dragged out to sea" {
  var world = World(), plan = mumbai.first_plan
  for place in reverse 0..plan.places.size {
    plan.places[place].at = vec2(1680, 0)
    world.adopt(plan)
    nodes = world.traffic.yards.hierarchy.nodes
    lids = world.city.lunches.map(
      lunch => max(nodes[lunch.kitchen.door].code.size, nodes[lunch.desk.door].code.size)
    )

    expect Report(world).longest_code == lids.max()
  }
}

// A plain model, with no frames: before each tick, just the links that are dry then are open.
fn run_tick_by_tick(edit traffic: Traffic, plan: Plan, end: Int) {
  loop {
    links = plan.links.filter(
      link => not (monsoon.flood_at(traffic.tick) is some(flood) and flood.closes(link, plan))
    )
    if links != traffic.network.links {
      traffic.change_network(Network { places: plan.places, links, doors: traffic.network.doors })
    }

    if traffic.tick == end { return }
    traffic.step()
  }
}

test "through any frames, speeds and pauses, floods come and go on their very ticks" {
  set_time_limit(10m)
  var rng = random.new(each(1, 2, 3)), world = World(), plan = mumbai.first_plan
  for _ in 0..4 {
    plan.draw_link(rng.below(plan.places.size), rng.below(plan.places.size))
  }

  var model = copy world.traffic, floods = Set<Int>()
  paces: List<F32> = [0, 0.15, 1, 4]
  while world.traffic.tick < clock.on_day(9, 0, 0) {
    world.adopt(plan)
    world.advance(F32(rng.float()) * 0.1, pace: paces[rng.below(paces.size)])
    run_tick_by_tick(edit model, plan, world.traffic.tick)
    expect (world.traffic.tick, world.traffic.network.links) == (model.tick, model.network.links)
    expect world.traffic.morning.tally == model.morning.tally
    if not world.flooded_links.is_empty() { floods.add(clock.day(model.tick)) }
  }

  expect floods.keys() == [2, 4, 6, 8] and world.traffic.ledger.spots == model.ledger.spots
}
