// Drawing a link by two taps in a phone's window, where the map has to be moved between them.
import shading { Vec2, vec2 }
import test_tabs { css, wait }
import ./editing { drawn_links }
import ./mumbai { District }
import ./viewer { Viewer }

with test_tabs

// This pixel is in the harbor, out of reach of any place.
const open_water = vec2(220, 165)

fn phone_with_link() -> Viewer {
  viewer = Viewer(360, 640, draws: false, has_touch: true, has_monsoon: false)
  viewer.tab.tap("Link")
  viewer
}

fn touch(viewer: Viewer, at: Vec2, finger: Int = 1) {
  viewer.tab.finger_down(css("canvas"), F64(at.x), F64(at.y), finger: finger)
}

fn slide(viewer: Viewer, to: Vec2, finger: Int = 1) {
  viewer.tab.finger_move(css("canvas"), F64(to.x), F64(to.y), finger: finger)
}

fn tap(viewer: Viewer, at: Vec2) {
  touch(viewer, at)
  viewer.tab.finger_up()
  wait(200ms)
}

fn swipe(viewer: Viewer, from: Vec2, to: Vec2) {
  touch(viewer, from)
  slide(viewer, to)
  viewer.tab.finger_up()
  wait(200ms)
}

test "a link that's been begun lasts through a pan, and is one step for Undo" {
  set_time_limit(30m)
  viewer = phone_with_link()
  expect viewer.pixel_of(:bhandup).x < 0
  tap(viewer, viewer.pixel_of(:dadar))
  swipe(viewer, open_water, open_water + vec2(100, 0))
  tap(viewer, viewer.pixel_of(:bhandup))
  expect drawn_links(viewer) == [(:dadar, :bhandup)]

  tap(viewer, viewer.pixel_of(:chembur))
  expect drawn_links(viewer) == [(:dadar, :bhandup)]
  viewer.tab.tap("Undo")
  expect drawn_links(viewer) == [] and viewer.tab.is_disabled("Undo")
}
