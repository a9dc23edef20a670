// Steering the camera, on the page. These go by the labels, not the picture.
import shading { Vec2, vec2 }
import test_tabs { becomes_true, css, wait }
import ./mumbai { District }
import ./viewer { Viewer }

with test_tabs

// Paused, and riding along with a tin that's waiting at Malad.
fn riding_at_malad() -> Viewer {
  viewer = Viewer(draws: false)
  viewer.tab.click("Normal")
  expect becomes_true(30s, () => viewer.tab.is_visible("Waiting at Malad for a handcart."))
  viewer.tab.click("Pause")
  viewer.tab.click("Ride along")
  wait(4s)
  viewer
}

// Drags a place 40 pixels to the right in four steps. Returns how far it went, against Dadar.
fn nudge(viewer: Viewer, place: District) -> Vec2 {
  (start, before) =
    (viewer.pixel_of(place).to_f64(), viewer.pixel_of(place) - viewer.pixel_of(:dadar))
  viewer.tab.point_at(css("canvas"), start.x, start.y)
  viewer.tab.pointer_down()
  for step in 1..=4 {
    viewer.tab.point_at(css("canvas"), start.x + F64(step) * 10, start.y)
    wait(200ms)
  }

  viewer.tab.pointer_up()
  viewer.pixel_of(place) - viewer.pixel_of(:dadar) - before
}

test "a place goes only as far as it's dragged, while the camera rides with a tin in its yard" {
  set_time_limit(30m)
  expect (nudge(riding_at_malad(), :malad) - vec2(40, 0)).length() < 2
}

fn is_riding(viewer: Viewer) -> Bool {
  viewer.tab.attribute("Ride along", "aria-pressed") == "true"
}

test "a scroll that slips sideways doesn't end a ride" {
  set_time_limit(30m)
  viewer = Viewer(draws: false)
  viewer.tab.click("Ride along")
  viewer.tab.scroll_by(css("canvas"), 2.0, 0.0)
  expect is_riding(viewer)
}
