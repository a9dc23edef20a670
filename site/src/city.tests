import ./clock
import ./tree_builder
import ./traffic { Census, Traffic }

test "each of a hundred thousand tins has a kitchen and a desk of its own" {
  city = build()
  expect Set.of(city.lunches.map(lunch => lunch.kitchen)).size == 100_000
  expect Set.of(city.lunches.map(lunch => lunch.desk)).size == 100_000
  expect city.lunches.all(lunch => city.network.door(lunch.kitchen.door).kind == :lane)
  expect city.lunches.all(lunch => city.network.door(lunch.desk.door).kind == :office)
}

test "the city begins with one hub, Dadar, and no door's code has more than four marks" {
  nodes = tree_builder.hierarchy_for(build().network).nodes
  expect nodes.count(node => node.parent is none) == 1
  expect nodes[Int(District.dadar)].parent is none
  expect nodes.map(node => node.tier()).max() == 4
}

test "on an ordinary day, every lunch is on time and every tin is home by six" {
  set_time_limit(120s)
  city = build()
  var traffic = Traffic(city.network, city.lunches)
  while traffic.tick < clock.lunchtime { traffic.step() }
  expect traffic.census() == Census { at_desks: 100_000 }

  while traffic.tick < clock.at(18, 0) { traffic.step() }
  expect traffic.census() == Census { at_home: 100_000 }
}
