import ./clock
import ./world { World }

test "no two tins stand in the same place indoors, and each is inside its own building" {
  var world = World()
  while world.traffic.tick < clock.lunchtime { world.advance(0.1) }

  var taken = Set<(Int, Int)>()
  for tin, lunch in world.city.lunches {
    at = world.layout.position_of(tin, world.traffic)
    expect (at - world.traffic.network.position(lunch.desk.door)).length() < 13
    taken.add(((at.x * 4).to_int_clamped(), (at.y * 4).to_int_clamped()))
  }

  expect taken.size == 100_000
}

test "crates that wait are stacked without overlapping" {
  offsets = List.filled_by(200, index => ring_around(index, 5))
  for index, offset in offsets {
    expect offset.y.abs() > 5
    expect offsets[..index].all(other => (other - offset).length() > 3.7)
  }
}

test "the tins in a heap don't overlap, even at the edge of the largest" {
  for first in [u32(1), u32(99_000)] {
    places = List.filled_by(1000, k => Stand {}.place_of(first + u32(k), 0))
    for index, at in places {
      expect places[..index].all(other => (other - at).length() > 0.58)
    }
  }
}
