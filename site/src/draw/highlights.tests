import shading { vec2 }
import ../clock
import ../plan { Plan }
import ../village

// The middles of the steady red rings at lunchtime, if the village's map is changed at dawn.
fn alarms(make_change: fn(edit Plan)) -> List<Vec2> {
  var traffic = village.traffic()
  village.change_map(edit traffic, make_change)
  while traffic.tick < clock.lunchtime { traffic.step() }

  // Half a second in, the spreading ring is paler than the steady one.
  rings = for_cut_off(traffic, Look(1, 1, 0.5, 13))
  rings.filter(outline => outline.color == alarm.opaque()).map(outline => outline.from)
}

test "a red ring marks each place or door where tins are cut off, and nowhere else" {
  expect alarms((edit _) => {}) == []
  expect alarms((edit plan) => plan.cut_link(3, 4)) == [vec2(100, 0)]

  // Each lane's tins get no farther than its own place.
  expect alarms((edit plan) => plan.links.clear()) == [vec2(0, 0), vec2(100, 0)]

  // No bicycle reaches the first lane.
  moved = alarms((edit plan) => {
    for place in 0..2 { plan.places[place].at = vec2(260, F32(place) * -20) }
  })

  expect moved == [vec2(0, 30)]
}
