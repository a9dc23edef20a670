// Changing the map and steering the camera, on the page. These go by the labels, not the picture.
import shading { Vec2, vec2 }
import test_tabs { css, wait }
import ./mumbai { District }
import ./viewer { Viewer, between, in_label }

with test_tabs

test "the user's map is still there after a reload" {
  set_time_limit(30m)
  viewer = Viewer(draws: false)
  viewer.move_place(:wadala, vec2(1000, 190))
  viewer.draw_link(:dadar, :bkc)
  viewer.reload()
  expect viewer.mark_of(:bkc) == "■"
  expect (viewer.pixel_of(:wadala) - viewer.pixel_at(vec2(1000, 190))).length() < 1.5
}

type Edit = move | link | cut | undo | redo | reset

fn make(viewer: Viewer, change: Edit) {
  match change {
    :move => viewer.move_place(:worli, vec2(1000, 790))
    :link => viewer.draw_link(:dadar, :bkc)
    :cut => viewer.cut_link(:fort, :ballard)
    :undo => viewer.click_button("Undo")
    :redo => viewer.click_button("Redo")
    :reset => viewer.reset()
  }
}

// Each kind of edit changes the marks, or else where Worli is.
fn map_shown(viewer: Viewer) -> (List<Text>, Vec2) { (viewer.marks(), viewer.pixel_of(:worli)) }

test "after each kind of edit, a page that has just been opened shows the same map" {
  set_time_limit(30m)
  viewer = Viewer(draws: false)
  for change in Edit.all {
    before = map_shown(viewer)
    make(viewer, change)
    expect map_shown(viewer) != before

    fresh = Viewer(draws: false)
    expect map_shown(fresh) == map_shown(viewer)
    fresh.tab.close()
  }
}

test "another tab's edit shows here, and Undo can't erase it" {
  set_time_limit(30m)
  viewer = Viewer(draws: false)
  make(viewer, :move)
  other = Viewer(draws: false)
  make(other, :link)
  expect viewer.mark_of(:bkc) == "■" and map_shown(viewer) == map_shown(other)
  expect viewer.tab.is_disabled("Undo") and not other.tab.is_disabled("Undo")
}

test "the map can still be edited if what's saved is damaged, or if nothing more can be saved" {
  set_time_limit(30m)
  viewer = Viewer(draws: false)
  first = map_shown(viewer)
  viewer.tab.store(:local, "map", `{"pins":[],"lines":[{"from":"dadar","to":"pune"}]}`)
  viewer.reload()
  expect map_shown(viewer) == first

  viewer.tab.set_storage_full(true)
  make(viewer, :link)
  expect viewer.mark_of(:bkc) == "■"
  make(viewer, :move)
  expect viewer.mark_of(:bkc) == "■" and viewer.pixel_of(:worli) != first.1
  make(viewer, :undo)
  make(viewer, :undo)
  expect map_shown(viewer) == first
}

test "a place's mark takes the color of the offices that it takes over, until Undo" {
  set_time_limit(30m)
  viewer = Viewer(draws: false)
  (amber, no_color) = ("255, 181, 46", "207, 200, 189")
  expect wearing(viewer, amber) == [:powai] and wearing(viewer, no_color).size == 21

  viewer.move_place(:powai, vec2(160, 410))
  expect wearing(viewer, amber) == [:aarey, :saki_naka, :bhandup]
  expect wearing(viewer, no_color).has(:powai)

  make(viewer, :undo)
  expect wearing(viewer, amber) == [:powai] and wearing(viewer, no_color).size == 21
}

fn wearing(viewer: Viewer, color: Str) -> List<District> {
  District.all.filter(place => {
    style = viewer.tab.attribute(in_label(place, ".mark"), "style")
    style is some(text) and text.contains(color)
  })
}

test "a drag links its own two places, even after a stray tap on a third" {
  set_time_limit(30m)
  viewer = Viewer(draws: false)
  viewer.tab.click("Link")
  viewer.click(viewer.pixel_of(:colaba))
  viewer.drag(viewer.pixel_of(:dadar), viewer.pixel_of(:bkc))
  expect viewer.drawn_links() == [(:dadar, :bkc)]
}

test "a drag from a mark takes that place, though the one underneath is nearer" {
  set_time_limit(30m)
  viewer = Viewer(draws: false)
  below_juhu = viewer.pixel_of(:juhu) + vec2(0, 4)
  viewer.drag(viewer.pixel_of(:bandra), below_juhu)
  (juhu, bandra) = (viewer.pixel_of(:juhu), viewer.pixel_of(:bandra))
  expect (bandra - juhu - vec2(0, 4)).length() < 0.5

  viewer.drag(below_juhu, below_juhu + vec2(0, 60))
  expect (viewer.pixel_of(:juhu) - juhu - vec2(0, 60)).length() < 1
  expect viewer.pixel_of(:bandra) == bandra

  make(viewer, :undo)
  viewer.tab.click("Link")
  viewer.drag(below_juhu, viewer.pixel_of(:mahim))
  expect viewer.drawn_links() == [(:juhu, :mahim)]
}

// What the Link tool can be asked to do. `wobble` is a tap that slips a little.
type Stroke = tap(District) | wobble(District) | drag(District, District) | tap_sea

const strokes: List<Stroke> = [
  :tap(:thane), :wobble(:worli), :drag(:worli, :colaba), :drag(:colaba, :thane), :tap_sea,
]

fn draw(viewer: Viewer, stroke: Stroke) {
  match stroke {
    :tap(place) => viewer.click(viewer.pixel_of(place))
    :wobble(place) => viewer.drag(viewer.pixel_of(place), viewer.pixel_of(place) + vec2(0, 14.5))
    :drag(from, to) => viewer.drag(viewer.pixel_of(from), viewer.pixel_of(to))
    :tap_sea => viewer.click(viewer.pixel_at(vec2(1100, 850)))
  }
}

test "whatever came before, a drag links its two ends, and two taps link their places" {
  set_time_limit(30m)
  viewer = Viewer(draws: false)
  for first in strokes {
    for second in strokes {
      viewer.tab.click("Link")
      draw(viewer, first)
      if not viewer.tab.is_disabled("Reset the map") { viewer.reset() }
      draw(viewer, second)
      wanted: List<(District, District)> = match (first, second) {
        (_, :drag(from, to)) => [(from, to)]
        (:tap(from), :tap(to) | :wobble(to)) if from != to => [(from, to)]
        else => []
      }

      expect viewer.drawn_links() == wanted
    }
  }
}

test "someone who has only a keyboard can cut a link" {
  set_time_limit(30m)
  viewer = Viewer(draws: false)

  // The middle of the window is just beside the railway from Dadar to Kurla.
  viewer.tab.press("c")
  viewer.tab.press_in(css("canvas"), "enter")
  expect viewer.saved_plan() is some(plan)
    and not plan.has_link(Int(District.dadar), Int(District.kurla))
}

fn click_by_keys(edit viewer: Viewer, at: Vec2) {
  viewer.aim_by_keys(at)
  viewer.tab.press("enter")
}

test "each tool does by the keys what it does by the mouse, in one step to undo" {
  set_time_limit(30m)
  var viewer = Viewer(draws: false)
  for (change, key, points) in [
    (Edit.move, "m", [District.worli.center(), vec2(1000, 790)].list()),
    (Edit.link, "l", [District.dadar.center(), District.bkc.center()].list()),
    (Edit.cut, "c", [between(:fort, :ballard, 0.5)].list()),
  ] {
    make(viewer, change)
    wanted = viewer.saved_plan() else panic("the mouse works")
    make(viewer, :undo)

    viewer.tab.press_in(css("canvas"), key)
    for point in points { click_by_keys(edit viewer, point) }
    plan = viewer.saved_plan() else panic("it was saved before")
    expect plan.links == wanted.links

    // A place is put down to within one press of an arrow.
    for site, place in plan.places {
      miss = (place.at - wanted.places[site].at).abs() * viewer.camera.scale()
      expect max(miss.x, miss.y) <= (if site == Int(District.worli) { 20 } else { 0 })
    }

    viewer.tab.press("0")
    viewer.camera.center = mumbai.map_size / 2
    make(viewer, :undo)
    expect viewer.tab.is_disabled("Reset the map")
  }
}

test "Enter follows the same tin as a click there would" {
  set_time_limit(30m)
  var viewer = Viewer(draws: false)
  lid = css(".lid-card")
  first = viewer.tab.texts(lid)
  viewer.tab.press_in(css("canvas"), "enter")
  wait(200ms)
  by_key = viewer.tab.texts(lid)

  viewer.reload()
  viewer.click(viewer.camera.window / 2)
  expect by_key != first and by_key == viewer.tab.texts(lid)
}

test "a place that the keys hold is put down when the focus leaves, or the mouse takes another" {
  set_time_limit(30m)
  var viewer = Viewer(draws: false)
  viewer.tab.focus(css("canvas"))
  click_by_keys(edit viewer, District.dadar.center())
  viewer.tab.press("up")
  viewer.tab.press("tab")
  expect viewer.saved_plan()?.places.get(0)?.at.y.round() == 439

  viewer.tab.press_in(css("canvas"), "enter")
  viewer.tab.press("down")
  viewer.drag(viewer.pixel_of(:worli), viewer.pixel_at(vec2(1000, 790)))
  plan = viewer.saved_plan() else panic("it was saved before")
  expect plan.places[0].at.y.round() == 480
  expect plan.position(Int(District.worli)) != District.worli.center()
}
