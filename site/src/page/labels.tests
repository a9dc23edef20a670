import shading { vec2 }
import test_tabs
import ../mumbai { District }
import ../viewer { Viewer, in_label }

with test_tabs

fn wearing(viewer: Viewer, color: Str) -> List<District> {
  District.all.filter(place => {
    style = viewer.tab.attribute(in_label(place, ".mark"), "style")
    style is some(text) and text.contains(color)
  })
}

test "a place's mark takes the color of the offices that it takes over, until Undo" {
  set_time_limit(30m)
  viewer = Viewer(draws: false)
  (amber, no_color) = ("255, 181, 46", "207, 200, 189")
  expect wearing(viewer, amber) == [:powai] and wearing(viewer, no_color).size == 21

  viewer.move_place(:powai, vec2(160, 410))
  expect wearing(viewer, amber) == [:aarey, :saki_naka, :bhandup]
  expect wearing(viewer, no_color).has(:powai)

  viewer.click_button("Undo")
  expect wearing(viewer, amber) == [:powai] and wearing(viewer, no_color).size == 21
}
