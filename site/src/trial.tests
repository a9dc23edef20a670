import shading { vec2 }
import ./figures
import ./lids { Address }
import ./mumbai { District }
import ./network { Door, Link, Place }
import ./village { Meddling, change_map }

fn trial_after(make_change: fn(edit Plan)) -> Trial {
  var plan = mumbai.first_plan
  make_change(edit plan)
  Trial.of(plan)
}

fn summary(trial: Trial) -> Text {
  queue = trial.longest_queue.map(queue => "{queue.tins} at {queue.at} for {queue.to}") else "none"
  journey = figures.minutes(trial.tally.average_journey())
  arrival = figures.time(trial.tally.last_arrival)
  "{trial.tally.on_time}, {journey}, {arrival}, {trial.longest_code}, {queue}"
}

fn load(trial: Trial, a: District, b: District) -> Int? {
  trial.loads.first_where(it => Link { from: it.from, to: it.to }.joins(Int(a), Int(b)))?.lunches
}

test "the first map's trial" {
  trial = trial_after((edit _) => {})
  expect summary(trial) == "100000, 95.8 min, 12:39 pm, 4, 3132 at Santacruz for Dadar"
  expect load(trial, :dadar, :kurla) == 40_292 and load(trial, :dadar, :santacruz) == 39_100
  expect load(trial, :fort, :ballard) == 7600
    and trial.loads.size == mumbai.first_plan.links.size - 3
  expect load(trial, :fort, :churchgate) is none and load(trial, :saki_naka, :andheri) is none
  expect load(trial, :ghatkopar, :trombay) is none
}

test "new links from Dadar shorten the journeys" {
  sewri = trial_after((edit plan) => plan.draw_link(Int(District.dadar), Int(District.sewri)))
  expect summary(sewri) == "100000, 94.1 min, 12:39 pm, 4, 3132 at Santacruz for Dadar"
  expect load(sewri, :dadar, :sewri) == 8000 and load(sewri, :dadar, :byculla) == 29_200
  expect load(sewri, :byculla, :sewri) is none

  star = trial_after((edit plan) => {
    for to in [District.goregaon, District.bhandup, District.churchgate, District.fort] {
      plan.draw_link(Int(District.dadar), Int(to))
    }
  })

  expect summary(star) == "100000, 94.4 min, 12:22 pm, 3, 2100 at Goregaon for Dadar"
}

test "a cut makes a long queue, and lunches that come late still load their links" {
  trial = trial_after((edit plan) => plan.cut_link(Int(District.dadar), Int(District.byculla)))
  expect summary(trial) == "86767, 119.4 min, 12:59 pm, 5, 16568 at Dadar for Mahalaxmi"
  expect load(trial, :dadar, :mahalaxmi) == 70_506 and load(trial, :fort, :churchgate) == 37_200
}

test "lunches that are cut off are neither a queue nor a load" {
  ballard = trial_after((edit plan) => plan.cut_link(Int(District.fort), Int(District.ballard)))
  expect summary(ballard).starts_with("92400, 94.8 min") and load(ballard, :byculla, :fort) == 6800
  expect ballard.longest_queue?.at == "Santacruz"

  bare = trial_after((edit plan) => plan.links.clear())
  expect summary(bare) == "0, –, –, 1, none" and bare.loads.is_empty()
}

// Two places stand on either side of Hub, and each sends it one lunch from as far away.
fn longest_queue_between(west: Str, east: Str) -> Queue? {
  places = [(west, F32(-300)), ("Hub", F32(0)), (east, F32(300))].map(((name, x)) => Place {
    name,
    at: vec2(x, 0),
  })

  doors = places.map(place => Door {
    at: place.at + vec2(0, 30),
    facing: vec2(1, 0),
    kind: if place.name == "Hub" { :office } else { :lane },
  })

  lunches = List.filled_by(2, tin => Lunch {
    kitchen: Address { door: 3 + tin * 2, seat: 0 },
    desk: Address { door: 4, seat: tin },
  })

  links = List.filled_by(2, from => Link { from, to: from + 1 })
  Trial(Network { places, links, doors }, lunches).longest_queue
}

test "of two queues that are as long, the first in the alphabet is named, whatever its capitals" {
  expect longest_queue_between("BKC", "Bandra") == Queue { tins: 1, at: "Bandra", to: "Hub" }
  expect longest_queue_between("Bandra", "BKC") == Queue { tins: 1, at: "Bandra", to: "Hub" }
}

// Follows each tin for a whole day. It counts the links that it rides until it's at its desk, and
// the tins that say that they're waiting for a link.
test "on any map, the loads and the longest queue are what following each tin finds" (
  meddlings: List<Meddling>,
) {
  set_time_limit(120s)
  first = village.traffic()
  var plan = village.first_plan()
  for meddling in meddlings { meddling.apply(edit plan) }
  map = plan.with_doors(first.network.doors)
  trial = Trial(map, first.lids.lunches)

  var traffic = Traffic(map, first.lids.lunches), queues = Set<(Int, Text, Text)>()
  var ridden = List.filled(village.tin_count, List<(Site, Site)>())
  var counted = Map<(Site, Site), Int>()
  while traffic.tick < clock.on_day(2, 8, 0) {
    traffic.step()
    for trip in traffic.trips {
      if trip.start != traffic.tick - 1 { continue }
      for tin in trip.crates.flat_map(crate => copy traffic.ledger.contents[crate]) {
        if trip.carrier != :bicycle {
          ridden[tin].push((min(trip.from, trip.to), max(trip.from, trip.to)))
        }

        if trip.to != traffic.lids.lunches[tin].desk.door { continue }
        for link in ridden[tin] { counted.get_or_insert(link, 0) += 1 }
      }
    }

    if traffic.tick > clock.at(13, 0) { continue }
    var waiting = Map<(Site, Site), Int>()
    for tin in 0..village.tin_count {
      if traffic.whereabouts(tin) is :waiting(at, some(to)) and map.has_link(at, to) {
        waiting.get_or_insert((at, to), 0) += 1
      }
    }

    for (at, to), tins in waiting {
      queues.add((-tins, map.places[at].name, map.places[to].name))
    }
  }

  expect Map.of(trial.loads, it => ((it.from, it.to), it.lunches)) == counted
  expect trial.longest_queue.map(queue => (-queue.tins, queue.at, queue.to)) == queues.keys().min()
}

fn run_to_next(edit traffic: Traffic, time: Int) {
  traffic.step()
  while clock.time_of_day(traffic.tick) != time { traffic.step() }
}

// Runs the next morning. If none is missed, it has to be the trial's, and this returns true.
fn checks_next_morning(edit traffic: Traffic) -> Bool {
  run_to_next(edit traffic, clock.at(8, 20))
  if traffic.morning.tally.missed > 0 { return false }

  var longest_queue: Queue? = none
  while clock.time_of_day(traffic.tick) < clock.at(13, 0) {
    traffic.step()
    watch_queues(traffic, edit longest_queue)
  }

  trial = Trial(traffic.network, traffic.lids.lunches)
  expect (traffic.morning.tally, longest_queue) == (trial.tally, trial.longest_queue)
  expect traffic.longest_code() == trial.longest_code
  true
}

test "whatever happened before, a morning with none missed is the trial's" (
  steps: List<(u8, Meddling)>,
) {
  set_time_limit(120s)
  var traffic = village.traffic()
  for (minutes, meddling) in steps {
    for _ in 0..clock.at(0, minutes) { traffic.step() }
    change_map(edit traffic, (edit plan) => meddling.apply(edit plan))
  }

  _ = checks_next_morning(edit traffic)
  change_map(edit traffic, (edit plan) => { plan = village.first_plan() })
  _ = checks_next_morning(edit traffic)
  expect checks_next_morning(edit traffic)
}

test "in the whole city, the morning after a day with a link cut is the trial's" {
  set_time_limit(5m)
  built = city.build()
  var traffic = Traffic(built.network, built.lunches)
  for (hour, from, to) in [
    (9, District.dadar, District.kurla),
    (10, District.dadar, District.byculla),
    (15, District.kurla, District.saki_naka),
  ] {
    run_to_next(edit traffic, clock.at(hour, 20))
    change_map(edit traffic, (edit plan) => plan.cut_link(Int(from), Int(to)))
    run_to_next(edit traffic, clock.at(5, 0))
    change_map(edit traffic, (edit plan) => { plan = mumbai.first_plan })
    expect checks_next_morning(edit traffic)
  }
}
