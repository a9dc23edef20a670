// What ends a ride with a tin, and what a drag moves during one.
import shading { Vec2, vec2 }
import test_tabs { becomes_true, css, wait }
import ../viewer { Viewer }

with test_tabs

// Paused, and riding along with a tin that's waiting at Malad.
fn riding_at_malad() -> Viewer {
  viewer = Viewer(draws: false)
  viewer.tab.click("Normal")
  expect becomes_true(30s, () => viewer.tab.is_visible("Waiting at Malad for a handcart."))
  viewer.tab.click("Pause")
  viewer.tab.click("Ride along")
  wait(4s)
  viewer
}

// Drags in four steps, with frames between them in which a riding camera could move.
fn drag_slowly(viewer: Viewer, from: Vec2, to: Vec2) {
  viewer.mouse_down(from)
  for step in 1..=4 {
    viewer.point_at(from.mix(to, F32(step) / 4))
    wait(200ms)
  }

  viewer.tab.pointer_up()
}

test "a place goes only as far as it's dragged, while the camera rides with a tin in its yard" {
  set_time_limit(30m)
  viewer = riding_at_malad()
  before = viewer.pixel_of(:malad) - viewer.pixel_of(:dadar)
  drag_slowly(viewer, viewer.pixel_of(:malad), viewer.pixel_of(:malad) + vec2(40, 0))
  expect (viewer.pixel_of(:malad) - viewer.pixel_of(:dadar) - before - vec2(40, 0)).length() < 2
}

fn is_riding(viewer: Viewer) -> Bool {
  viewer.tab.attribute("Ride along", "aria-pressed") == "true"
}

test "a scroll that slips sideways doesn't end a ride" {
  set_time_limit(30m)
  viewer = Viewer(draws: false)
  viewer.tab.click("Ride along")
  viewer.tab.scroll_by(css("canvas"), 2.0, 0.0)
  expect is_riding(viewer)
}

table Gesture     | ends_ride: Bool {
  scroll_down     | false
  scroll_sideways | false
  tap_place       | false
  drag_place      | true
  drag_map        | true
}

test "a ride ends just when something is dragged, and a drag moves only what it holds" {
  set_time_limit(30m)
  viewer = riding_at_malad()
  tab = viewer.tab
  for gesture in Gesture.all {
    if not is_riding(viewer) {
      tab.click("Ride along")
      wait(2s)
    }

    (malad, dadar) = (viewer.pixel_of(:malad), viewer.pixel_of(:dadar))
    match gesture {
      :scroll_down => tab.scroll_by(css("canvas"), 0.0, 20.0)
      :scroll_sideways => tab.scroll_by(css("canvas"), -20.0, 0.0)
      :tap_place => drag_slowly(viewer, malad, malad)
      :drag_place => {
        drag_slowly(viewer, malad, malad + vec2(-60, -40))
        expect (viewer.pixel_of(:malad) - malad - vec2(-60, -40)).length() < 2
        expect (viewer.pixel_of(:dadar) - dadar).length() < 2
      }
      :drag_map => {
        drag_slowly(viewer, vec2(100, 300), vec2(160, 340))
        expect (viewer.pixel_of(:malad) - malad - vec2(60, 40)).length() < 2
        expect (viewer.pixel_of(:dadar) - dadar - vec2(60, 40)).length() < 2
      }
    }

    expect is_riding(viewer) == not gesture.ends_ride
  }
}
