import shading { Vec2, vec2 }
import test_tabs { BrowserTab, TestColor, css, open_blank_tab, open_tab, wait }
import ./camera { Camera }

with test_tabs

const window = vec2(840, 480)

// The GPU is drawn in software, which is slow. So after its first frames, a tab only draws when
// `look` asks it to.
fn open_city() -> BrowserTab {
  tab = open_blank_tab()
  tab.add_gpu()
  tab.resize(840, 480)
  tab.set_frame_rate(10)
  tab.visit("/")
  wait(250ms)
  tab.set_gpu_drawing(false)
  tab
}

fn look(tab: BrowserTab) {
  tab.set_gpu_drawing(true)
  wait(100ms)
  tab.set_gpu_drawing(false)
}

// The color at a point on the map, while the window shows all of it.
fn color_on_map(tab: BrowserTab, at: Vec2) -> TestColor {
  pixel = Camera { window }.to_window(at)
  tab.color_at(css("canvas"), F64(pixel.x), F64(pixel.y))
}

test "the island has a forest, and lies in a blue sea" {
  set_time_limit(3m)
  tab = open_city()
  (sea, land, forest) = (
    color_on_map(tab, vec2(1300, 60)),
    color_on_map(tab, vec2(840, 480)),
    color_on_map(tab, vec2(100, 410)),
  )

  expect sea.b > sea.g > sea.r
  expect land.r > land.b
  expect forest.g > max(forest.r, forest.b)
}

test "a browser with no GPU is told so" {
  expect open_tab("/").is_visible("This page needs a browser that has WebGPU.")
}
