// What the page's tests share: a tab that has a GPU, and the ways to work it and to read it.
//
// That GPU is software, so on a busy machine even a short test overruns Stet's 30 seconds. A longer
// limit has to be a literal in the test's own block, so each test with a Viewer sets its own.
import json
import shading { Vec2, vec2 }
import test_tabs { BoundingBox, BrowserTab, TestColor, becomes_true, css, open_blank_tab, wait }
import extra/gestures
import ./camera { Camera }
import ./clock
import ./mumbai { District }
import ./paints
import ./plan { Plan }
import ./sketch { Sketch }

// This point of the map is out of reach of any place.
pub const open_sea = vec2(1100, 850)

// `camera` is kept in step with the page's by `zoom_in` and `aim_by_keys`.
pub data Viewer { tab: BrowserTab, camera: Camera }

// The city is paused before its first frame, so it's just as `World()` makes it. The GPU is drawn
// in software, which is slow, so after that it only draws for `look`. A test that needs no picture
// can do without the first ones too.
pub fn Viewer.new(
  width: Int = 840,
  height: Int = 480,
  draws: Bool = true,
  has_touch: Bool = false,
  has_monsoon: Bool = true,
) -> Viewer {
  tab = open_blank_tab()
  tab.add_gpu()
  if has_touch { tab.add_touch_screen() }
  tab.set_gpu_drawing(draws)
  tab.resize(width, height)
  tab.set_frame_rate(10)
  tab.visit("/")
  tab.click("Pause")
  if not has_monsoon { tab.click("Monsoon") }
  wait(250ms)
  Viewer { tab, camera: Camera { window: vec2(F32(width), F32(height)) } }
}

pub fn calm_city() -> Viewer { Viewer(draws: false, has_monsoon: false) }

pub fn Viewer.reload(self) {
  @tab.reload()
  @tab.click("Pause")
  wait(250ms)
}

// Running the city

// Lets the city run unseen at this pace, and pauses it again.
pub fn Viewer.run(self, pace: Str, time: Duration) {
  @tab.set_gpu_drawing(false)
  @tab.click(pace)
  wait(time)
  @tab.click("Pause")
}

pub fn Viewer.run_until(self, is_done: fn() -> Bool) {
  @tab.set_gpu_drawing(false)
  @tab.click("Fast")
  expect becomes_true(1m, is_done)
  @tab.click("Pause")
}

// The tick at which the panel's day and minute began.
fn Viewer.tick(self) -> Int {
  shown = "{@tab.texts(css(".status-panel .muted"))[0]} {@tab.texts(css(".clock"))[0]}"
  words = shown.replace(":", " ").split(' ').list()
  [day, hour, minute] = words.filter_map(word => word.to_int()) else panic("it's a day and a time")
  clock.on_day(day, hour % 12 + (if shown.ends_with("pm") { 12 } else { 0 }), minute)
}

// Pauses at this time of a working day, or up to four minutes after it.
pub fn Viewer.run_to(self, day: Int, hour: Int, minute: Int) {
  end = clock.on_day(day, hour, minute)
  @tab.set_gpu_drawing(false)
  @tab.click("Fast")
  while @tick() < end {
    wait(if end - @tick() > 7 * clock.ticks_an_hour { 1s } else { 100ms })
  }

  @tab.click("Pause")
}

// The mouse and the fingers. They all go by the window's pixels, which these first two give.

// Where a point of the map is in the window.
pub fn Viewer.pixel_at(self, at: Vec2) -> Vec2 { @camera.to_window(at) }

// Where a place's mark is in the window.
pub fn Viewer.pixel_of(self, place: District) -> Vec2 {
  middle_of(@tab.bounding_box(in_label(place, ".mark")))
}

pub fn Viewer.point_at(self, pixel: Vec2) {
  @tab.point_at(css("canvas"), F64(pixel.x), F64(pixel.y))
}

pub fn Viewer.mouse_down(self, pixel: Vec2) {
  @point_at(pixel)
  @tab.pointer_down()
}

pub fn Viewer.mouse_up(self, pixel: Vec2) {
  @point_at(pixel)
  @tab.pointer_up()
}

// The mouse then moves out to sea, so that it highlights nothing, and the page draws a frame.
pub fn Viewer.drag(self, from: Vec2, to: Vec2) {
  @tab.set_gpu_drawing(false)
  @mouse_down(from)
  @point_at(from.mix(to, 0.5))
  @mouse_up(to)
  @point_at(vec2(2, 2))
  wait(200ms)
}

pub fn Viewer.click(self, pixel: Vec2) { @drag(pixel, pixel) }

// No time passes, and the mouse stays where it is.
pub fn Viewer.click_and_stay(self, pixel: Vec2) {
  @mouse_down(pixel)
  @tab.pointer_up()
}

pub fn Viewer.finger_down(self, pixel: Vec2, finger: Int = 1) {
  @tab.finger_down(css("canvas"), F64(pixel.x), F64(pixel.y), finger: finger)
}

pub fn Viewer.finger_move(self, pixel: Vec2, finger: Int = 1) {
  @tab.finger_move(css("canvas"), F64(pixel.x), F64(pixel.y), finger: finger)
}

pub fn Viewer.tap(self, pixel: Vec2) {
  @finger_down(pixel)
  @tab.finger_up()
  wait(200ms)
}

pub fn Viewer.swipe(self, from: Vec2, to: Vec2) {
  @finger_down(from)
  @finger_move(to)
  @tab.finger_up()
  wait(200ms)
}

// The marks and the card follow a frame later, so it waits for one.
pub fn Viewer.click_button(self, label: Str) {
  @tab.click(label)
  wait(200ms)
}

// Changing the map. Each of these takes up its tool first.

// `to` is a point of the map.
pub fn Viewer.move_place(self, place: District, to: Vec2) {
  @tab.click("Move")
  @drag(@pixel_of(place), @pixel_at(to))
}

pub fn Viewer.draw_link(self, from: District, to: District) {
  @tab.click("Link")
  @drag(@pixel_of(from), @pixel_of(to))
}

pub fn Viewer.cut_link(self, from: District, to: District) {
  @tab.click("Cut")
  @click(@pixel_at(between(from, to, 0.5)))
}

// Opens a place's box, and types in it.
pub fn Viewer.type_letter(self, place: District, typed: Str) {
  @tab.click("Mark")
  @click_and_stay(@pixel_of(place))
  @tab.type("Your letter for {place.title}", typed)
}

pub fn Viewer.give_letter(self, place: District, typed: Str) {
  @type_letter(place, typed)
  @click_button("Confirm")
}

pub fn Viewer.reset(self) {
  @tab.click("Reset the map")
  @click_button("Reset")
}

// One sample of each kind of edit.
pub type Edit = move | link | cut | undo | redo | reset

pub fn Viewer.make(self, change: Edit) {
  match change {
    :move => @move_place(:worli, vec2(1000, 790))
    :link => @draw_link(:dadar, :bkc)
    :cut => @cut_link(:fort, :ballard)
    :undo => @click_button("Undo")
    :redo => @click_button("Redo")
    :reset => @reset()
  }
}

// The saved map

// The page hears of it as it would of another tab's edit.
pub fn Viewer.save_plan(self, plan: Plan) {
  @tab.store(:local, "map", json.encode(Sketch.of(plan)))
}

pub fn Viewer.saved_plan(self) -> Plan? {
  json.decode<Sketch>(try @tab.stored(:local, "map")).plan()
}

pub fn Viewer.drawn_links(self) -> List<(District, District)> {
  drawn = (@saved_plan() else return []).links.filter(link => link.is_drawn)
  drawn.map(link => (District.all[link.from], District.all[link.to]))
}

// Moving the camera to a point of the map

// Brings a point to the middle of the window, with at least `scale` pixels to a unit. It holds
// the scissors meanwhile, since a drag with those can't pick up a place.
pub fn Viewer.zoom_in(edit self, at: Vec2, scale: F32) {
  @tab.click("Cut")
  @tab.set_gpu_drawing(false)
  while (@pixel_at(at) - @camera.window / 2).length() > @camera.window.y - 10 { @turn_wheel(100.0) }

  @drag_to_middle(at)
  while @camera.scale() < scale {
    @turn_wheel(-100.0)
    @drag_to_middle(at)
  }

  @tab.click("Move")
}

// The drag starts in a corner, to have room. One that's too short would be a click.
fn Viewer.drag_to_middle(edit self, at: Vec2) {
  middle = @camera.window / 2
  pull = (middle - @pixel_at(at)).map(F32.round)
  if pull.length() < 20 { return }

  corner = middle - (middle - 2) * pull.map(way => if way < 0 { -1 } else { 1 })
  @mouse_down(corner)
  @mouse_up(corner + pull)
  @camera.follow(gestures.Motion { x: 0.0, y: 0.0, dx: F64(pull.x), dy: F64(pull.y) })
}

fn Viewer.turn_wheel(edit self, dy: F64) {
  middle = (@camera.window / 2).to_f64()
  @tab.scroll_by(css("canvas"), 0.0, dy)
  @camera.follow(gestures.wheel(PointerEvent { x: middle.x, y: middle.y, dy }, always_zooms: true))
}

// Brings a point near the middle of the window, at 20 pixels to each press of an arrow.
pub fn Viewer.aim_by_keys(edit self, at: Vec2) {
  for (key, way) in [
    ("left", vec2(-1, 0)), ("right", vec2(1, 0)), ("up", vec2(0, -1)), ("down", vec2(0, 1)),
  ] {
    while (at - @camera.center).dot(way) * @camera.scale() > 10 {
      @tab.press(key)
      @camera.center += way * (20 / @camera.scale())
    }
  }
}

// Reading the page

// Targets a part of a place's label.
pub fn in_label(place: District, part: Str) -> Text {
  css(".labels li:nth-child({Int(place) + 1}) {part}")
}

pub fn Viewer.marks(self) -> List<Text> { @tab.texts(css(".labels .mark")) }

pub fn Viewer.mark_of(self, place: District) -> Text { @marks()[Int(place)] }

pub fn Viewer.crowned(self) -> List<District> {
  District.all.filter(place => @tab.count(in_label(place, "svg")) == 1)
}

// The marks on the followed tin's card.
pub fn Viewer.card(self) -> Text { @tab.texts(css(".lid .code span")).join(" ") }

// A figure from the panel that counts the tins.
pub fn Viewer.figure(self, name: Str) -> Text {
  row = @tab.texts(css(".status-panel dt")).find(name) else panic("there's no such figure")
  @tab.texts(css(".status-panel dd"))[row]
}

// The rows of the tables in this part of the page, with bars between their cells.
pub fn Viewer.rows(self, part: Str) -> List<Text> {
  List.filled_by(@tab.count(css("{part} tbody tr")), row => {
    @tab.texts(css("{part} tbody tr:nth-child({row + 1}) td")).join(" | ")
  })
}

pub fn Viewer.book(self) -> List<Text> {
  @tab.click("Day book")
  rows = @rows(".book")
  @tab.click("Close")
  rows
}

pub fn Viewer.has_news(self, words: Str) -> Bool {
  @tab.texts(css(".toast")).any(news => news.contains(words))
}

pub fn middle_of(box: BoundingBox) -> Vec2 {
  vec2(F32(box.x + box.width / 2), F32(box.y + box.height / 2))
}

// Whether the box is all inside a window of this size.
pub fn fits(box: BoundingBox, width: Int, height: Int) -> Bool {
  0 <= box.x <= F64(width) - box.width and 0 <= box.y <= F64(height) - box.height
}

// Reading the picture, at points of the map

// The colors of the marks on a lid, and of the rings and lines that follow the pointer.
pub const ink: u32 = 0x17131c
pub const chalk: u32 = 0xfff6e0

// Draws the picture, once whatever was moving has had time to settle.
pub fn Viewer.look(self) {
  @tab.set_gpu_drawing(false)
  wait(2s)
  @tab.set_gpu_drawing(true)
  wait(100ms)
}

pub fn Viewer.color_at(self, at: Vec2) -> TestColor {
  pixel = @pixel_at(at)
  @tab.color_at(css("canvas"), F64(pixel.x), F64(pixel.y))
}

// The colors of a square of pixels around a point.
pub fn Viewer.colors_around(self, at: Vec2, reach: Int) -> List<TestColor> {
  side = reach * 2 + 1
  List.filled_by(side * side, k => {
    @color_at(at + vec2(F32(k % side - reach), F32(k / side - reach)) / @camera.scale())
  })
}

fn rainbow() -> List<u32> {
  District.all.filter(district => district.doors == :office).map(paints.of_district)
}

// The tins' paints that show around a point.
pub fn Viewer.paints_around(self, at: Vec2, reach: Int = 3) -> List<u32> {
  colors = @colors_around(at, reach)
  rainbow().filter(paint => colors.any(color => is_near(color, paint, within: 2)))
}

pub fn is_near(color: TestColor, wanted: u32, within: Int = 14) -> Bool {
  [
    color.r - Int(wanted >> 16),
    color.g - Int((wanted >> 8) & 255),
    color.b - Int(wanted & 255),
  ].all(difference => difference.abs() <= within)
}

// A point `share` of the way between two places, and `aside` to the right of the line.
pub fn between(from: District, to: District, share: F32, aside: F32 = 0) -> Vec2 {
  right = (to.center() - from.center()).normalize_or_zero().perpendicular()
  from.center().mix(to.center(), share) + right * aside
}
