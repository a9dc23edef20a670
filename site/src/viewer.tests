// Opens the page in a tab that has a GPU, and looks at its picture by the map's own coordinates.
import shading { Vec2, vec2 }
import test_tabs { BrowserTab, TestColor, becomes_true, css, open_blank_tab, wait }
import extra/gestures
import ./camera { Camera }
import ./mumbai { District }
import ./paints

// `camera` is kept in step with the page's.
pub data Viewer { tab: BrowserTab, camera: Camera }

// The city is paused before its first frame, so it's just as `World()` makes it. The GPU is drawn
// in software, which is slow, so after that it only draws for `look`. A test that needs no picture
// can do without the first ones too.
pub fn Viewer.new(
  width: Int = 840,
  height: Int = 480,
  draws: Bool = true,
  has_touch: Bool = false,
  has_monsoon: Bool = true,
) -> Viewer {
  tab = open_blank_tab()
  tab.add_gpu()
  if has_touch { tab.add_touch_screen() }
  tab.set_gpu_drawing(draws)
  tab.resize(width, height)
  tab.set_frame_rate(10)
  tab.visit("/")
  tab.click("Pause")
  if not has_monsoon { tab.click("Monsoon") }
  wait(250ms)
  Viewer { tab, camera: Camera { window: vec2(F32(width), F32(height)) } }
}

// Lets the city run unseen at this pace, and pauses it again.
pub fn Viewer.run(self, pace: Str, time: Duration) {
  @tab.set_gpu_drawing(false)
  @tab.click(pace)
  wait(time)
  @tab.click("Pause")
}

pub fn Viewer.run_until(self, is_done: fn() -> Bool) {
  @tab.set_gpu_drawing(false)
  @tab.click("Fast")
  expect becomes_true(1m, is_done)
  @tab.click("Pause")
}

// The panel's day and time, as minutes since the midnight before day 1.
fn Viewer.minutes(self) -> Int {
  shown = "{@tab.texts(css(".status-panel .muted"))[0]} {@tab.texts(css(".clock"))[0]}"
  words = shown.replace(":", " ").split(' ').list()
  [day, hour, minute] = words.filter_map(word => word.to_int()) else panic("it's a day and a time")
  ((day - 1) * 24 + hour % 12 + (if shown.ends_with("pm") { 12 } else { 0 })) * 60 + minute
}

// Pauses at this time of a working day, or up to four minutes after it.
pub fn Viewer.run_to(self, day: Int, hour: Int, minute: Int) {
  end = ((day - 1) * 24 + hour) * 60 + minute
  @tab.set_gpu_drawing(false)
  @tab.click("Fast")
  while @minutes() < end {
    wait(if end - @minutes() > 420 { 1s } else { 100ms })
  }

  @tab.click("Pause")
}

// The rows of the tables in this part of the page, with bars between their cells.
pub fn Viewer.rows(self, part: Str) -> List<Text> {
  List.filled_by(@tab.count(css("{part} tbody tr")), row => {
    @tab.texts(css("{part} tbody tr:nth-child({row + 1}) td")).join(" | ")
  })
}

pub fn Viewer.book(self) -> List<Text> {
  @tab.click("Day book")
  rows = @rows(".book")
  @tab.click("Close")
  rows
}

pub fn Viewer.has_news(self, words: Str) -> Bool {
  @tab.texts(css(".toast")).any(news => news.contains(words))
}

// Draws the picture, once whatever was moving has had time to settle.
pub fn Viewer.look(self) {
  @tab.set_gpu_drawing(false)
  wait(2s)
  @tab.set_gpu_drawing(true)
  wait(100ms)
}

pub fn Viewer.point_at(self, at: Vec2) {
  pixel = @camera.to_window(at)
  @tab.point_at(css("canvas"), F64(pixel.x), F64(pixel.y))
}

// Brings a point to the middle of the window, with at least `scale` pixels to a unit. It holds
// the scissors meanwhile, since a drag with those can't pick up a place.
pub fn Viewer.zoom_in(edit self, at: Vec2, scale: F32) {
  @tab.click("Cut")
  @tab.set_gpu_drawing(false)
  while (@camera.to_window(at) - @camera.window / 2).length() > @camera.window.y - 10 {
    @turn_wheel(100.0)
  }

  @drag_to_middle(at)
  while @camera.scale() < scale {
    @turn_wheel(-100.0)
    @drag_to_middle(at)
  }

  @tab.click("Move")
}

// The drag starts in a corner, to have room. One that's too short would be a click.
fn Viewer.drag_to_middle(edit self, at: Vec2) {
  middle = (@camera.window / 2).to_f64()
  pull = (middle - @camera.to_window(at).to_f64()).map(F64.round)
  if pull.length() < 20 { return }

  corner = middle - (middle - 2) * pull.map(way => if way < 0 { -1.0 } else { 1.0 })
  @tab.point_at(css("canvas"), corner.x, corner.y)
  @tab.pointer_down()
  @tab.point_at(css("canvas"), corner.x + pull.x, corner.y + pull.y)
  @tab.pointer_up()
  @camera.follow(gestures.Motion { x: 0.0, y: 0.0, dx: pull.x, dy: pull.y })
}

fn Viewer.turn_wheel(edit self, dy: F64) {
  middle = (@camera.window / 2).to_f64()
  @tab.scroll_by(css("canvas"), 0.0, dy)
  @camera.follow(gestures.wheel(PointerEvent { x: middle.x, y: middle.y, dy }, always_zooms: true))
}

pub fn Viewer.color_at(self, at: Vec2) -> TestColor {
  pixel = @camera.to_window(at)
  @tab.color_at(css("canvas"), F64(pixel.x), F64(pixel.y))
}

// The colors of a square of pixels around a point.
pub fn Viewer.colors_around(self, at: Vec2, reach: Int) -> List<TestColor> {
  side = reach * 2 + 1
  List.filled_by(side * side, k => {
    @color_at(at + vec2(F32(k % side - reach), F32(k / side - reach)) / @camera.scale())
  })
}

fn rainbow() -> List<u32> {
  District.all.filter(district => district.doors == :office).map(paints.of_district)
}

// The tins' paints that show around a point.
pub fn Viewer.paints_around(self, at: Vec2, reach: Int = 3) -> List<u32> {
  colors = @colors_around(at, reach)
  rainbow().filter(paint => colors.any(color => is_near(color, paint, within: 2)))
}

pub fn is_near(color: TestColor, wanted: u32, within: Int = 14) -> Bool {
  [
    color.r - Int(wanted >> 16),
    color.g - Int((wanted >> 8) & 255),
    color.b - Int(wanted & 255),
  ].all(difference => difference.abs() <= within)
}

// A point `share` of the way between two places, and `aside` to the right of the line.
pub fn between(from: District, to: District, share: F32, aside: F32 = 0) -> Vec2 {
  right = (to.center() - from.center()).normalize_or_zero().perpendicular()
  from.center().mix(to.center(), share) + right * aside
}

// A figure from the panel that counts the tins.
pub fn Viewer.figure(self, name: Str) -> Text {
  row = @tab.texts(css(".status-panel dt")).find(name) else panic("there's no such figure")
  @tab.texts(css(".status-panel dd"))[row]
}

// The pointer then moves out to sea, so that it highlights nothing.
pub fn Viewer.drag(self, from: Vec2, to: Vec2) {
  @tab.set_gpu_drawing(false)
  @point_at(from)
  @tab.pointer_down()
  @point_at(from.mix(to, 0.5))
  @point_at(to)
  @tab.pointer_up()
  @tab.point_at(css("canvas"), 2.0, 2.0)
  wait(200ms)
}

pub fn Viewer.tap(self, at: Vec2) { @drag(at, at) }

// Brings a point of the map near the middle of the window, at 20 pixels to each press of an arrow.
pub fn Viewer.aim_by_keys(edit self, at: Vec2) {
  for (key, way) in [
    ("left", vec2(-1, 0)), ("right", vec2(1, 0)), ("up", vec2(0, -1)), ("down", vec2(0, 1)),
  ] {
    while (at - @camera.center).dot(way) * @camera.scale() > 10 {
      @tab.press(key)
      @camera.center += way * (20 / @camera.scale())
    }
  }
}

pub fn Viewer.mark_of(self, district: District) -> Text { @marks()[Int(district)] }

// Where a place's label is in the window.
pub fn Viewer.pixel_of(self, district: District) -> Vec2 {
  badge = @tab.bounding_box(css(".labels li:nth-child({Int(district) + 1}) .mark"))
  vec2(F32(badge.x + badge.width / 2), F32(badge.y + badge.height / 2))
}

pub fn Viewer.marks(self) -> List<Text> { @tab.texts(css(".labels .mark")) }

pub fn Viewer.reset(self) {
  @tab.click("Reset the map")
  @tab.click("Reset")
  wait(200ms)
}

pub fn Viewer.reload(self) {
  @tab.reload()
  @tab.click("Pause")
  wait(250ms)
}
