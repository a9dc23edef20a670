import shading { vec2 }
import ./network { Door, Link, Place }
import ./plan { Plan }
import ./routing

// Five places in a row, 200 units apart.
fn row(links: [(Site, Site)]) -> Plan {
  Plan {
    places: List.filled_by(5, k => Place { name: "{k}", at: vec2(F32(k) * 200, 0) }),
    links: links.map(((from, to)) => Link { from, to }),
  }
}

fn doors_at(xs: [F32]) -> List<Door> {
  xs.map(x => Door { at: vec2(x, 0), facing: vec2(1, 0), kind: :lane })
}

fn parents(plan: Plan, doors: List<Door> = []) -> List<Site> {
  hierarchy_for(plan.with_doors(doors)).nodes.map(node => node.parent else -1)
}

test "the hub is the place that keeps the codes shortest" {
  expect parents(row([(0, 1), (1, 2), (2, 3), (3, 4)])) == [1, 2, -1, 2, 3]
  expect parents(row([(0, 4), (1, 4), (2, 4), (3, 4)])) == [4, 4, 4, 4, -1]
}

test "a slow link is left spare, until it's needed or the user draws it" {
  var plan = row([(0, 1), (1, 2), (2, 3), (3, 4), (0, 3)])
  plan.places[0].at = vec2(0, 2000)
  expect parents(plan) == [3, 2, 3, -1, 3]

  var cut = copy plan
  cut.cut_link(3, 0)
  expect parents(cut)[0] == 1

  plan.draw_link(0, 1)
  expect parents(plan)[0] == 1
}

test "a door is served by the nearest place, if a bicycle can reach it" {
  expect parents(row([]), doors: doors_at([90, 110, 960, 980]))[5..] == [0, 1, 4, -1]
}

type SomePlace = Int where 0 <= it < 5

test "a tin arrives just when links lead there, and only travels by links" (
  links: List<(SomePlace, SomePlace, Bool)>,
  from: SomePlace,
  goal: SomePlace,
) {
  var network = row([]).with_doors([])
  network.links = links.map(((a, b, is_drawn)) => Link { from: a, to: b, is_drawn })

  var linked = Set.of([Int(from)])
  for _ in 0..5 {
    for (a, b, _) in links {
      if linked.has(a) or linked.has(b) {
        linked.add(a)
        linked.add(b)
      }
    }
  }

  route = routing.route(hierarchy_for(network), from, goal)
  expect (route.last() == goal) == linked.has(goal)
  for stage in 1..route.size { expect network.has_link(route[stage - 1], route[stage]) }
}

// The most marks that a lid needs if this is the hub. Place k + 1 is linked to place `above[k]`.
fn longest_lid(above: [Site], servers: [Site], hub: Site) -> Int {
  lids = servers.map(server => {
    var a = hub, b = server, marks = 1
    while a != b {
      (a, b) = (min(a, b), above[max(a, b) - 1])
      marks += 1
    }

    marks
  })

  lids.max() else 0
}

test "no other hub would give the lids shorter codes, whichever places have doors" (
  choices: [u8; 4],
  doors: List<SomePlace>,
) {
  above = List.filled_by(4, k => Int(choices[k]) % (k + 1))
  servers = doors.map(place => Int(place))
  network = row(List.filled_by(4, k => (above[k], k + 1)))
    .with_doors(doors_at(servers.map(place => F32(place) * 200)))

  expect (hierarchy_for(network).nodes[5..].map(door => door.code.size).max() else 0)
    == List.filled_by(5, hub => longest_lid(above, servers, hub)).min()
}
