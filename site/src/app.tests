import shading { Vec2, vec2 }
import test_tabs { BrowserTab, TestColor, css, open_blank_tab, open_tab, wait }
import ./camera { Camera }
import ./city
import ./mumbai { District }
import ./paints

with test_tabs

const window = vec2(840, 480)

// The GPU is drawn in software, which is slow. So after its first frames, a tab only draws when
// `look` asks it to.
fn open_city() -> BrowserTab {
  tab = open_blank_tab()
  tab.add_gpu()
  tab.resize(840, 480)
  tab.set_frame_rate(10)
  tab.visit("/")
  wait(250ms)
  tab.set_gpu_drawing(false)
  tab
}

fn look(tab: BrowserTab) {
  tab.set_gpu_drawing(true)
  wait(100ms)
  tab.set_gpu_drawing(false)
}

// The color at a point on the map, while the window shows all of it.
fn color_on_map(tab: BrowserTab, at: Vec2) -> TestColor {
  pixel = Camera { window }.to_window(at)
  tab.color_at(css("canvas"), F64(pixel.x), F64(pixel.y))
}

test "the island has a forest, and lies in a blue sea" {
  set_time_limit(3m)
  tab = open_city()
  (sea, land, forest) = (
    color_on_map(tab, vec2(1300, 60)),
    color_on_map(tab, vec2(840, 480)),
    color_on_map(tab, vec2(100, 410)),
  )

  expect sea.b > sea.g > sea.r
  expect land.r > land.b
  expect forest.g > max(forest.r, forest.b)
}

// The colors of a grid of points around this one, a pixel apart.
fn colors_around(tab: BrowserTab, at: Vec2, reach: Int) -> List<TestColor> {
  side = reach * 2 + 1
  pixel = 1 / Camera { window }.scale()
  List.filled_by(
    side * side,
    k => color_on_map(tab, at + vec2(F32(k % side - reach), F32(k / side - reach)) * pixel),
  )
}

fn hex(color: TestColor) -> u32 { u32((color.r << 16) | (color.g << 8) | color.b) }

// The tins' paints that show around a point.
fn paints_around(tab: BrowserTab, at: Vec2, reach: Int = 3) -> Set<u32> {
  Set.of(colors_around(tab, at, reach).map(hex).filter(color => paints.rainbow.has(color)))
}

test "in the morning, a lane's tins are of many colors, and the farthest offices are empty" {
  set_time_limit(3m)
  tab = open_city()
  doors = city.build().network.doors
  expect paints_around(tab, doors[0].at).size >= 6

  farthest = doors.max_by(door => door.at.x) else panic("there are doors")
  expect paints_around(tab, farthest.at).is_empty()
}

// A point `share` of the way between two places, and `aside` to the right of the line.
fn between(from: District, to: District, share: F32, aside: F32 = 0) -> Vec2 {
  from.center().mix(to.center(), share)
    + (to.center() - from.center()).normalize_or_zero().perpendicular() * aside
}

fn is_near(color: TestColor, wanted: u32) -> Bool {
  [
    color.r - Int(wanted >> 16),
    color.g - Int((wanted >> 8) & 255),
    color.b - Int(wanted & 255),
  ].all(difference => difference.abs() <= 14)
}

const ballast: u32 = 0x201e24
const road: u32 = 0x5f5044

test "a long link is a railway, a short one is a road, and they meet in yards" {
  set_time_limit(3m)
  tab = open_city()
  expect is_near(color_on_map(tab, between(:dadar, :chembur, 0.6)), ballast)
  expect is_near(color_on_map(tab, between(:chembur, :trombay, 0.5, aside: -4)), road)

  // Ballard Estate's yard has a pink ring, which is its color.
  expect colors_around(tab, District.ballard.center() + vec2(0, -21), 1)
    .any(color => color.r > 150 and color.r > color.b > color.g)
}

test "a browser with no GPU is told so" {
  expect open_tab("/").is_visible("This page needs a browser that has WebGPU.")
}
