// The user's map is saved, and is the same in every tab.
import shading { Vec2, vec2 }
import test_tabs
import ../viewer { Edit, Viewer }

with test_tabs

test "the user's map is still there after a reload" {
  set_time_limit(30m)
  viewer = Viewer(draws: false)
  viewer.move_place(:wadala, vec2(1000, 190))
  viewer.draw_link(:dadar, :bkc)
  viewer.reload()
  expect viewer.mark_of(:bkc) == "■"
  expect (viewer.pixel_of(:wadala) - viewer.pixel_at(vec2(1000, 190))).length() < 1.5
}

// Each kind of edit changes the marks, or else where Worli is.
fn map_shown(viewer: Viewer) -> (List<Text>, Vec2) { (viewer.marks(), viewer.pixel_of(:worli)) }

test "after each kind of edit, a page that has just been opened shows the same map" {
  set_time_limit(30m)
  viewer = Viewer(draws: false)
  for change in Edit.all {
    before = map_shown(viewer)
    viewer.make(change)
    expect map_shown(viewer) != before

    fresh = Viewer(draws: false)
    expect map_shown(fresh) == map_shown(viewer)
    fresh.tab.close()
  }
}

test "another tab's edit shows here, and Undo can't erase it" {
  set_time_limit(30m)
  viewer = Viewer(draws: false)
  viewer.make(:move)
  other = Viewer(draws: false)
  other.make(:link)
  expect viewer.mark_of(:bkc) == "■" and map_shown(viewer) == map_shown(other)
  expect viewer.tab.is_disabled("Undo") and not other.tab.is_disabled("Undo")
}

test "the map can still be edited if what's saved is damaged, or if nothing more can be saved" {
  set_time_limit(30m)
  viewer = Viewer(draws: false)
  first = map_shown(viewer)
  viewer.tab.store(:local, "map", `{"pins":[],"lines":[{"from":"dadar","to":"pune"}]}`)
  viewer.reload()
  expect map_shown(viewer) == first

  viewer.tab.set_storage_full(true)
  viewer.make(:link)
  expect viewer.mark_of(:bkc) == "■"
  viewer.make(:move)
  expect viewer.mark_of(:bkc) == "■" and viewer.pixel_of(:worli) != first.1
  viewer.make(:undo)
  viewer.make(:undo)
  expect map_shown(viewer) == first
}
