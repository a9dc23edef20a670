// The shortcuts, and steering and editing by the keys.
import shading { Vec2, vec2 }
import test_tabs { css, open_tab, wait }
import ../mumbai { District }
import ../viewer { Edit, Viewer, between, calm_city }

with test_tabs

test "the keys choose tools, pause, and explain the marks" {
  tab = open_tab("/")
  tab.press("c")
  expect tab.is_visible("Click a link to cut it. A dashed one is spare, and may take over.")
  tab.press("p")
  expect tab.attribute("Pause", "aria-pressed") == "true"
  tab.press("?")
  expect tab.is_visible("How a few marks replace an address")
  expect tab.has_text(css(".help"), "The day book lists")
    and tab.has_text(css(".help"), "The trial runs")
  expect tab.has_text(css(".help"), "Choose Mark") and tab.has_text(css(".help"), "Mark places")
  tab.click("Close")
  expect not tab.is_visible("How a few marks replace an address")
}

test "the arrow keys still move the map after a button has been pressed" {
  set_time_limit(30m)
  viewer = Viewer(draws: false)
  before = viewer.pixel_of(:dadar)
  viewer.tab.click("Slow")
  viewer.tab.press("left")
  expect (viewer.pixel_of(:dadar) - before - vec2(84, 0)).length() < 1
}

test "the keys pan and zoom, whichever button has the focus" {
  set_time_limit(30m)
  viewer = Viewer(draws: false)
  (middle, first) = (viewer.camera.window / 2, viewer.pixel_of(:fort))
  steps: List<(Text, Vec2)> = [
    ("+", middle + (first - middle) * 2),
    ("down", middle + (first - middle) * 2 - vec2(0, 48)),
    ("0", first),
  ]

  for button in ["Ride along", "Link", "Pause", "Monsoon", "How it works"] {
    viewer.tab.focus(button)
    for (key, wanted) in steps {
      viewer.tab.press(key)
      expect (viewer.pixel_of(:fort) - wanted).length() < 1
    }
  }
}

test "someone who has only a keyboard can cut a link" {
  set_time_limit(30m)
  viewer = Viewer(draws: false)

  // The middle of the window is just beside the railway from Dadar to Kurla.
  viewer.tab.press("c")
  viewer.tab.press_in(css("canvas"), "enter")
  expect viewer.saved_plan() is some(plan)
    and not plan.links.any(link => link.joins(Int(District.dadar), Int(District.kurla)))
}

fn click_by_keys(edit viewer: Viewer, at: Vec2) {
  viewer.aim_by_keys(at)
  viewer.tab.press("enter")
}

test "each tool does by the keys what it does by the mouse, in one step to undo" {
  set_time_limit(30m)
  var viewer = Viewer(draws: false)
  for (change, key, points) in [
    (Edit.move, "m", [District.worli.center(), vec2(1000, 790)].list()),
    (Edit.link, "l", [District.dadar.center(), District.bkc.center()].list()),
    (Edit.cut, "c", [between(:fort, :ballard, 0.5)].list()),
  ] {
    viewer.make(change)
    wanted = viewer.saved_plan() else panic("the mouse works")
    viewer.make(:undo)

    viewer.tab.press_in(css("canvas"), key)
    for point in points { click_by_keys(edit viewer, point) }
    plan = viewer.saved_plan() else panic("it was saved before")
    expect plan.links == wanted.links

    // A place is put down to within one press of an arrow.
    for site, place in plan.places {
      miss = (place.at - wanted.places[site].at).abs() * viewer.camera.scale()
      expect max(miss.x, miss.y) <= (if site == Int(District.worli) { 20 } else { 0 })
    }

    viewer.tab.press("0")
    viewer.camera.center = mumbai.map_size / 2
    viewer.make(:undo)
    expect viewer.tab.is_disabled("Reset the map")
  }
}

test "Enter follows the same tin as a click there would" {
  set_time_limit(30m)
  var viewer = Viewer(draws: false)
  lid = css(".lid-card")
  first = viewer.tab.texts(lid)
  viewer.tab.press_in(css("canvas"), "enter")
  wait(200ms)
  by_key = viewer.tab.texts(lid)

  viewer.reload()
  viewer.click(viewer.camera.window / 2)
  expect by_key != first and by_key == viewer.tab.texts(lid)
}

test "a place that the keys hold is put down when the focus leaves, or the mouse takes another" {
  set_time_limit(30m)
  var viewer = Viewer(draws: false)
  viewer.tab.focus(css("canvas"))
  click_by_keys(edit viewer, District.dadar.center())
  viewer.tab.press("up")
  viewer.tab.press("tab")
  expect viewer.saved_plan()?.places.get(0)?.at.y.round() == 439

  viewer.tab.press_in(css("canvas"), "enter")
  viewer.tab.press("down")
  viewer.drag(viewer.pixel_of(:worli), viewer.pixel_at(vec2(1000, 790)))
  plan = viewer.saved_plan() else panic("it was saved before")
  expect plan.places[0].at.y.round() == 480
  expect plan.position(Int(District.worli)) != District.worli.center()
}

test "a shortcut in the middle of a drag puts the place down there, as one step for Undo" {
  set_time_limit(30m)
  viewer = calm_city()
  home = viewer.pixel_of(:worli)
  viewer.mouse_down(home)
  viewer.point_at(home + vec2(0, 60))
  viewer.tab.press("c")
  viewer.tab.pointer_up()
  wait(200ms)
  expect (viewer.pixel_of(:worli) - home - vec2(0, 60)).length() < 1
  expect viewer.tab.attribute("Cut", "aria-pressed") == "true"

  viewer.click_button("Undo")
  expect viewer.pixel_of(:worli) == home and viewer.tab.is_disabled("Undo")
}
