// The marks on the lids, as the GPU draws them.
import shading { Vec2, vec2 }
import test_tabs
import ../letters { Letters }
import ../mumbai { District }
import ../plan { Plan }
import ../story { Story }
import ../viewer { Viewer, ink, is_near }
import ../visit { Visit }
import ../world { World }

with test_tabs

test "closer still, each lid shows its own marks" {
  set_time_limit(30m)
  var viewer = Viewer()
  world = World()
  signs = world.signs(Letters())

  // These two share a crate, and their codes begin with a disc and with a cross.
  tins = world.traffic.ledger.contents[world.traffic.ledger.spots[world.followed.tin].holder]
  lids = ["●", "✚"].map(sign => {
    tin = tins.first_where(tin => {
      marks = Story(tin, world.traffic, signs).marks
      marks.size == 3 and marks[0] == sign
    })

    world.layout.position_of(tin else panic("the crate is well mixed"), world.traffic)
  })

  for index, lid in lids {
    viewer.zoom_in(lid, 260)
    viewer.look()
    sign = lid + vec2(-0.232, -0.33) * 0.15
    expect is_near(viewer.color_at(sign), ink)
    expect is_near(viewer.color_at(sign + vec2(-0.014, 0.014)), ink) == (index == 0)
    expect viewer.colors_around(lid + vec2(0, 0.03), 4).any(color => is_near(color, ink))
    expect viewer.paints_around(lid + vec2(0.11, 0), reach: 0).size == 1
  }
}

test "a change of the map repaints the drawn lids" {
  set_time_limit(30m)
  var viewer = Viewer(), visit = Visit()
  (before, signs_before) = (copy visit.world.traffic, visit.world.signs(Letters()))
  viewer.cut_link(:dadar, :santacruz)
  visit.cut_link(:dadar, :santacruz)
  visit.settle()
  world = visit.world
  signs = world.signs(Letters())

  // Chembur had the square, and now has the diamond. This tin is still at home there.
  tin = List.filled_by(100_000, tin => Int(tin)).first_where(tin => {
    (was, now) = (Story(tin, before, signs_before), Story(tin, world.traffic, signs))
    (was.marks[0], now.marks[0], was.marks.size, now.marks.size) == ("■", "◆", 3, 3)
      and not now.is_full
  }) else panic("Chembur has many kitchens")

  lid = world.layout.position_of(tin, world.traffic)
  viewer.zoom_in(lid, 130)
  viewer.look()

  // A square would have ink in its corner too.
  sign = lid + vec2(-0.232, -0.33) * 0.4
  expect is_near(viewer.color_at(sign), ink)
  expect not is_near(viewer.color_at(sign + vec2(0.055, 0.055)), ink)
}

test "with no links, no lid has a place's mark, and each still shows its door's number" {
  set_time_limit(30m)
  var viewer = Viewer()
  lid = World().followed.at
  viewer.zoom_in(lid, 260)
  viewer.save_plan(Plan { ..mumbai.first_plan, links: [] })
  viewer.look()
  expect viewer.colors_around(lid + vec2(0, 0.03), 4).any(color => is_near(color, ink))
  expect not viewer.colors_around(lid - vec2(0, 0.05), 4).any(color => is_near(color, ink))
}

// Whether there's ink in the middle of a drawn lid's third mark, and at the top of it.
fn third_mark(viewer: Viewer, lid: Vec2, radius: F32) -> (Bool, Bool) {
  viewer.look()
  (
    is_near(viewer.color_at(lid + vec2(0.464, -0.31) * radius), ink, within: 40),
    is_near(viewer.color_at(lid + vec2(0.464, -0.49) * radius), ink, within: 40),
  )
}

test "both sides of the drawn lids show a letter, and are repainted while paused" {
  set_time_limit(30m)
  var viewer = Viewer(has_monsoon: false)
  world = World()
  viewer.give_letter(:malad, "O")
  viewer.give_letter(:ballard, "I")

  // An I is solid from top to bottom, and a q is short and hollow.
  viewer.zoom_in(world.followed.at, 260)
  expect third_mark(viewer, world.followed.at, 0.15) == (true, true)
  viewer.tab.click("Undo")
  expect third_mark(viewer, world.followed.at, 0.15) == (false, false)

  // This one is still at home in the same lane. An O is closed at the top, and a b isn't.
  lane = world.city.lunches[world.followed.tin].kitchen.door
  tin = List
      .filled_by(100_000, tin => Int(tin))
      .first_where(tin => world.traffic.lids.goal(tin).door == lane)
    else panic("some are still there")
  lid = world.layout.position_of(tin, world.traffic)
  viewer.zoom_in(lid, 130)
  expect third_mark(viewer, lid, 0.4) == (false, true)
  viewer.tab.click("Undo")
  expect third_mark(viewer, lid, 0.4) == (false, false)
}

test "beside the user's X, Sewri shows a knight, on the map, the card and a drawn lid" {
  set_time_limit(30m)
  var viewer = Viewer(has_monsoon: false), visit = Visit()
  visit.edit_plan((edit plan) => {
    for to in [District.bandra, District.worli, District.sewri] {
      plan.draw_link(Int(District.dadar), Int(to))
    }
  })

  viewer.tab.set_gpu_drawing(false)
  viewer.save_plan(visit.plan)
  viewer.give_letter(:byculla, "X")
  expect viewer.card() == "X M q 220" and viewer.mark_of(:sewri) == "♞"

  visit.settle()
  (world, traffic) = (visit.world, visit.world.traffic)
  tin = traffic.ledger.contents[traffic.ledger.spots[world.followed.tin].holder].first_where(
    tin => traffic.yards.hierarchy.nodes[traffic.lids.goal(tin).door].parent == Int(District.sewri)
  ) else panic("the followed tin's crate is well mixed")
  lid = world.layout.position_of(tin, traffic)
  viewer.zoom_in(lid, 260)
  viewer.click(viewer.pixel_at(lid))
  expect viewer.card().starts_with("♞ ")

  // A cross would be open between its feet, and have an arm at the top right.
  viewer.look()
  expect is_near(viewer.color_at(lid + vec2(0.02, -0.21) * 0.15), ink, within: 40)
  expect not is_near(viewer.color_at(lid + vec2(0.12, -0.46) * 0.15), ink, within: 40)
}
