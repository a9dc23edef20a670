// Changing the map and steering the camera, on the page. These go by the labels, not the picture.
import json
import shading { Vec2, vec2 }
import test_tabs { css, wait }
import ./mumbai { District }
import ./network { Network }
import ./sketch { Sketch }
import ./viewer { Viewer, between }

with test_tabs

test "the user's map is still there after a reload" {
  set_time_limit(30m)
  viewer = Viewer(draws: false)
  viewer.drag(District.wadala.center(), vec2(1000, 190))
  viewer.tab.click("Link")
  viewer.drag(District.dadar.center(), District.bkc.center())
  viewer.reload()
  expect viewer.mark_of(:bkc) == "■"
  expect (viewer.pixel_of(:wadala) - viewer.camera.to_window(vec2(1000, 190))).length() < 1.5
}

type Edit = move | link | cut | undo | redo | reset

fn make(viewer: Viewer, change: Edit) {
  match change {
    :move => {
      viewer.tab.click("Move")
      viewer.drag(District.worli.center(), vec2(1000, 790))
    }
    :link => {
      viewer.tab.click("Link")
      viewer.drag(District.dadar.center(), District.bkc.center())
    }
    :cut => {
      viewer.tab.click("Cut")
      viewer.tap(between(:fort, :ballard, 0.5))
    }
    :undo => viewer.tab.click("Undo")
    :redo => viewer.tab.click("Redo")
    :reset => viewer.reset()
  }

  wait(200ms)
}

// Each kind of edit changes the marks, or else where Worli is.
fn map_shown(viewer: Viewer) -> (List<Text>, Vec2) { (viewer.marks(), viewer.pixel_of(:worli)) }

test "after each kind of edit, a page that has just been opened shows the same map" {
  set_time_limit(30m)
  viewer = Viewer(draws: false)
  for change in Edit.all {
    before = map_shown(viewer)
    make(viewer, change)
    expect map_shown(viewer) != before

    fresh = Viewer(draws: false)
    expect map_shown(fresh) == map_shown(viewer)
    fresh.tab.close()
  }
}

test "another tab's edit shows here, and Undo can't erase it" {
  set_time_limit(30m)
  viewer = Viewer(draws: false)
  make(viewer, :move)
  other = Viewer(draws: false)
  make(other, :link)
  expect viewer.mark_of(:bkc) == "■" and map_shown(viewer) == map_shown(other)
  expect viewer.tab.is_disabled("Undo") and not other.tab.is_disabled("Undo")
}

test "the map can still be edited if what's saved is damaged, or if nothing more can be saved" {
  set_time_limit(30m)
  viewer = Viewer(draws: false)
  first = map_shown(viewer)
  viewer.tab.store(:local, "map", `{"pins":[],"lines":[{"from":"dadar","to":"pune"}]}`)
  viewer.reload()
  expect map_shown(viewer) == first

  viewer.tab.set_storage_full(true)
  make(viewer, :link)
  expect viewer.mark_of(:bkc) == "■"
  make(viewer, :move)
  expect viewer.mark_of(:bkc) == "■" and viewer.pixel_of(:worli) != first.1
  make(viewer, :undo)
  make(viewer, :undo)
  expect map_shown(viewer) == first
}

test "a place's mark takes the color of the offices that it takes over, until Undo" {
  set_time_limit(30m)
  viewer = Viewer(draws: false)
  (amber, no_color) = ("255, 181, 46", "207, 200, 189")
  expect wearing(viewer, amber) == [:powai] and wearing(viewer, no_color).size == 21

  viewer.drag(District.powai.center(), vec2(160, 410))
  expect wearing(viewer, amber) == [:aarey, :saki_naka, :bhandup]
  expect wearing(viewer, no_color).has(:powai)

  make(viewer, :undo)
  expect wearing(viewer, amber) == [:powai] and wearing(viewer, no_color).size == 21
}

fn wearing(viewer: Viewer, color: Str) -> List<District> {
  District.all.filter(place => {
    style = viewer.tab.attribute(css(".labels li:nth-child({Int(place) + 1}) .mark"), "style")
    style is some(text) and text.contains(color)
  })
}

fn saved_plan(viewer: Viewer) -> Network? {
  json.decode<Sketch>(try viewer.tab.stored(:local, "map")).plan()
}

pub fn drawn_links(viewer: Viewer) -> List<(District, District)> {
  drawn = (saved_plan(viewer) else return []).links.filter(link => link.is_drawn)
  drawn.map(link => (District.all[link.from], District.all[link.to]))
}

test "a drag links its own two places, even after a stray tap on a third" {
  set_time_limit(30m)
  viewer = Viewer(draws: false)
  viewer.tab.click("Link")
  viewer.tap(District.colaba.center())
  viewer.drag(District.dadar.center(), District.bkc.center())
  expect drawn_links(viewer) == [(:dadar, :bkc)]
}

test "a drag from a mark takes that place, though the one underneath is nearer" {
  set_time_limit(30m)
  viewer = Viewer(draws: false)
  below_juhu = District.juhu.center() + vec2(0, 4) / viewer.camera.scale()
  viewer.drag(District.bandra.center(), below_juhu)
  (juhu, bandra) = (viewer.pixel_of(:juhu), viewer.pixel_of(:bandra))
  expect (bandra - juhu - vec2(0, 4)).length() < 0.5

  viewer.drag(below_juhu, below_juhu + vec2(0, 60) / viewer.camera.scale())
  expect (viewer.pixel_of(:juhu) - juhu - vec2(0, 60)).length() < 1
  expect viewer.pixel_of(:bandra) == bandra

  make(viewer, :undo)
  viewer.tab.click("Link")
  viewer.drag(below_juhu, District.mahim.center())
  expect drawn_links(viewer) == [(:juhu, :mahim)]
}

// What the Link tool can be asked to do. `wobble` is a tap that slips a little.
type Stroke = tap(District) | wobble(District) | drag(District, District) | tap_sea

const strokes: List<Stroke> = [
  :tap(:thane), :wobble(:worli), :drag(:worli, :colaba), :drag(:colaba, :thane), :tap_sea,
]

fn draw(viewer: Viewer, stroke: Stroke) {
  match stroke {
    :tap(place) => viewer.tap(place.center())
    :wobble(place) => viewer.drag(place.center(), place.center() + vec2(0, 30))
    :drag(from, to) => viewer.drag(from.center(), to.center())
    :tap_sea => viewer.tap(vec2(1100, 850))
  }
}

test "whatever came before, a drag links its two ends, and two taps link their places" {
  set_time_limit(30m)
  viewer = Viewer(draws: false)
  for first in strokes {
    for second in strokes {
      viewer.tab.click("Link")
      draw(viewer, first)
      if not viewer.tab.is_disabled("Reset the map") { viewer.reset() }
      draw(viewer, second)
      wanted: List<(District, District)> = match (first, second) {
        (_, :drag(from, to)) => [(from, to)]
        (:tap(from), :tap(to) | :wobble(to)) if from != to => [(from, to)]
        else => []
      }

      expect drawn_links(viewer) == wanted
    }
  }
}

test "someone who has only a keyboard can cut a link" {
  set_time_limit(30m)
  viewer = Viewer(draws: false)

  // The middle of the window is just beside the railway from Dadar to Kurla.
  viewer.tab.press("c")
  viewer.tab.press_in(css("canvas"), "enter")
  expect saved_plan(viewer) is some(plan)
    and not plan.has_link(Int(District.dadar), Int(District.kurla))
}

fn click_by_keys(edit viewer: Viewer, at: Vec2) {
  viewer.aim_by_keys(at)
  viewer.tab.press("enter")
}

test "each tool does by the keys what it does by the mouse, in one step to undo" {
  set_time_limit(30m)
  var viewer = Viewer(draws: false)
  for (change, key, points) in [
    (Edit.move, "m", [District.worli.center(), vec2(1000, 790)].list()),
    (Edit.link, "l", [District.dadar.center(), District.bkc.center()].list()),
    (Edit.cut, "c", [between(:fort, :ballard, 0.5)].list()),
  ] {
    make(viewer, change)
    wanted = saved_plan(viewer) else panic("the mouse works")
    make(viewer, :undo)

    viewer.tab.press_in(css("canvas"), key)
    for point in points { click_by_keys(edit viewer, point) }
    plan = saved_plan(viewer) else panic("it was saved before")
    expect plan.links == wanted.links

    // A place is put down to within one press of an arrow.
    for site, place in plan.places {
      miss = (place.at - wanted.places[site].at).abs() * viewer.camera.scale()
      expect max(miss.x, miss.y) <= (if site == Int(District.worli) { 20 } else { 0 })
    }

    viewer.tab.press("0")
    viewer.camera.center = mumbai.map_size / 2
    make(viewer, :undo)
    expect viewer.tab.is_disabled("Reset the map")
  }
}

test "Enter follows the same tin as a click there would" {
  set_time_limit(30m)
  var viewer = Viewer(draws: false)
  lid = css(".lid-card")
  first = viewer.tab.texts(lid)
  viewer.tab.press_in(css("canvas"), "enter")
  wait(200ms)
  by_key = viewer.tab.texts(lid)

  viewer.reload()
  viewer.tap(viewer.camera.center)
  expect by_key != first and by_key == viewer.tab.texts(lid)
}

test "a place that the keys hold is put down when the focus leaves, or the mouse takes another" {
  set_time_limit(30m)
  var viewer = Viewer(draws: false)
  viewer.tab.focus(css("canvas"))
  click_by_keys(edit viewer, District.dadar.center())
  viewer.tab.press("up")
  viewer.tab.press("tab")
  expect saved_plan(viewer)?.places.get(0)?.at.y.round() == 439

  viewer.tab.press_in(css("canvas"), "enter")
  viewer.tab.press("down")
  viewer.drag(District.worli.center(), vec2(1000, 790))
  plan = saved_plan(viewer) else panic("it was saved before")
  expect plan.places[0].at.y.round() == 480
  expect plan.position(Int(District.worli)) != District.worli.center()
}
