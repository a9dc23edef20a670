import json
import shading { Vec2, vec2 }
import test_tabs { BoundingBox, css, wait }
import ../mumbai { District }
import ../sketch { Sketch }
import ../viewer { Viewer, is_near }
import ../world { World }

with test_tabs

const ink: u32 = 0x17131c

pub fn calm_city() -> Viewer { Viewer(draws: false, has_monsoon: false) }

fn shows_box(viewer: Viewer) -> Bool { viewer.tab.count(css(".letter-box")) == 1 }

// Opens a place's box, and types in it.
fn type_for(viewer: Viewer, place: District, typed: Str) {
  viewer.tab.click("Mark")
  viewer.point_at(place.center())
  viewer.tab.pointer_down()
  viewer.tab.pointer_up()
  viewer.tab.type("Your letter for {place.title}", typed)
}

fn click(viewer: Viewer, button: Str) {
  viewer.tab.click(button)
  wait(200ms)
}

pub fn give(viewer: Viewer, place: District, typed: Str) {
  type_for(viewer, place, typed)
  click(viewer, "Confirm")
}

pub fn card(viewer: Viewer) -> Text { viewer.tab.texts(css(".lid .code span")).join(" ") }

fn reason(viewer: Viewer) -> List<Text> { viewer.tab.texts(css(".letter-box [role=alert]")) }

fn crowned(viewer: Viewer) -> List<District> {
  District.all.filter(
    place => viewer.tab.count(css(".labels li:nth-child({Int(place) + 1}) svg")) == 1
  )
}

test "a letter shows at once on the map and the card, is what a sorter sees, and changes no figure" {
  set_time_limit(30m)
  viewer = calm_city()
  expect card(viewer) == "▼ Q q 220"
  var marks = viewer.marks()
  give(viewer, :fort, "z")
  marks[Int(District.fort)] = "Z"
  expect viewer.marks() == marks and card(viewer) == "▼ Z q 220" and not shows_box(viewer)

  viewer.run_until(() => viewer.tab.is_visible("On a train to Byculla."))
  expect viewer.tab.is_visible(
    "Byculla reads only mark 2, and sees Z, a mark of its own: on to Fort."
  )
  viewer.run_to(1, 13, 5)
  expect viewer.book() == ["Day 1 | 100,000 | 0 | 0 | 95.8 min | 12:39 pm | No | No"]
}

test "I and O can be given, show on both sides of the lid, and leave the trial as it was" {
  set_time_limit(30m)
  viewer = calm_city()
  give(viewer, :malad, "O")
  give(viewer, :ballard, "I")
  expect card(viewer) == "▼ Q I 220"
  viewer.run_to(1, 14, 30)
  expect card(viewer) == "● D O 32"

  click(viewer, "Trial")
  wait(2s)
  expect viewer.rows(".trial").map(row => row.ends_with(" | the same")) == List.filled(5, true)
}

// Whether there's ink in the middle of a drawn lid's third mark, and at the top of it.
fn third_mark(viewer: Viewer, lid: Vec2, radius: F32) -> (Bool, Bool) {
  viewer.look()
  (
    is_near(viewer.color_at(lid + vec2(0.464, -0.31) * radius), ink, within: 40),
    is_near(viewer.color_at(lid + vec2(0.464, -0.49) * radius), ink, within: 40),
  )
}

test "both sides of the drawn lids show a letter, and are repainted while paused" {
  set_time_limit(30m)
  var viewer = Viewer(has_monsoon: false)
  world = World()
  give(viewer, :malad, "O")
  give(viewer, :ballard, "I")

  // An I is solid from top to bottom, and a q is short and hollow.
  viewer.zoom_in(world.followed.at, 260)
  expect third_mark(viewer, world.followed.at, 0.15) == (true, true)
  viewer.tab.click("Undo")
  expect third_mark(viewer, world.followed.at, 0.15) == (false, false)

  // This one is still at home in the same lane. An O is closed at the top, and a b isn't.
  lane = world.city.lunches[world.followed.tin].kitchen.door
  tin = List
      .filled_by(100_000, tin => Int(tin))
      .first_where(tin => world.traffic.lids.goal(tin).door == lane)
    else panic("some are still there")
  lid = world.layout.position_of(tin, world.traffic)
  viewer.zoom_in(lid, 130)
  expect third_mark(viewer, lid, 0.4) == (false, true)
  viewer.tab.click("Undo")
  expect third_mark(viewer, lid, 0.4) == (false, false)
}

test "beside the user's X, Sewri shows a knight, on the map, the card and a drawn lid" {
  set_time_limit(30m)
  var viewer = Viewer(has_monsoon: false), world = World(), plan = copy world.city.network
  for to in [District.bandra, District.worli, District.sewri] {
    plan.draw_link(Int(District.dadar), Int(to))
  }

  viewer.tab.set_gpu_drawing(false)
  viewer.tab.store(:local, "map", json.encode(Sketch.of(plan)))
  give(viewer, :byculla, "X")
  expect card(viewer) == "X M q 220" and viewer.mark_of(:sewri) == "♞"

  world.adopt(plan)
  world.advance(5, pace: 0)
  traffic = world.traffic
  tin = traffic.ledger.contents[traffic.ledger.spots[world.followed.tin].holder].first_where(
    tin => traffic.yards.hierarchy.nodes[traffic.lids.goal(tin).door].parent == Int(District.sewri)
  ) else panic("the followed tin's crate is well mixed")
  lid = world.layout.position_of(tin, traffic)
  viewer.zoom_in(lid, 260)
  viewer.tap(lid)
  expect card(viewer).starts_with("♞ ")

  // A cross would be open between its feet, and have an arm at the top right.
  viewer.look()
  expect is_near(viewer.color_at(lid + vec2(0.02, -0.21) * 0.15), ink, within: 40)
  expect not is_near(viewer.color_at(lid + vec2(0.12, -0.46) * 0.15), ink, within: 40)
}

test "a letter stays through a new link, and is one step for Undo and Redo" {
  set_time_limit(30m)
  viewer = calm_city()
  give(viewer, :fort, "Z")
  viewer.tab.click("Link")
  viewer.drag(District.dadar.center(), District.fort.center())
  expect viewer.mark_of(:fort) == "Z" and viewer.tab.texts(css(".lid .code span")) is ["Z", _, _]

  click(viewer, "Undo")
  expect card(viewer) == "▼ Z q 220"
  click(viewer, "Undo")
  expect card(viewer) == "▼ Q q 220" and viewer.tab.is_disabled("Undo")
  click(viewer, "Redo")
  expect card(viewer) == "▼ Z q 220"
}

test "the hub keeps its crown, and shows its letter while a flood puts it lower down" {
  set_time_limit(30m)
  viewer = Viewer(draws: false)
  give(viewer, :dadar, "W")
  give(viewer, :fort, "Z")
  expect crowned(viewer) == [:dadar]
    and viewer.mark_of(:dadar) == ""
    and card(viewer) == "▼ Z q 220"
  viewer.run_to(2, 10, 0)
  expect crowned(viewer) == [:mahalaxmi]
  expect (viewer.mark_of(:dadar), viewer.mark_of(:fort)) == ("W", "Z")
  viewer.run_to(2, 11, 0)
  expect crowned(viewer) == [:dadar] and viewer.mark_of(:fort) == "Z"
}

test "what can't be used is refused with a reason, cancelling changes nothing, and an empty box takes a letter away" {
  set_time_limit(30m)
  viewer = calm_city()
  not_a_letter = "Only the letters A to Z can be used."
  for (typed, why) in [
    ("7", not_a_letter),
    ("ZZ", "A mark is just one letter."),
    ("?", not_a_letter),
    ("é", not_a_letter),
  ] {
    give(viewer, :fort, typed)
    expect reason(viewer) == [why] and viewer.tab.is_focused("Your letter for Fort")
    click(viewer, "Cancel")
    expect viewer.mark_of(:fort) == "Q" and viewer.tab.is_disabled("Undo")
  }

  type_for(viewer, :fort, "Z")
  click(viewer, "Cancel")
  type_for(viewer, :fort, "Z")
  viewer.tab.press("escape")
  give(viewer, :fort, "")
  expect viewer.mark_of(:fort) == "Q" and viewer.tab.is_disabled("Undo")

  for (typed, shown) in [("Z", "Z"), ("Y", "Y"), ("y", "Y"), ("", "Q")] {
    give(viewer, :fort, typed)
    expect viewer.mark_of(:fort) == shown
  }

  expect viewer.tab.is_disabled("Reset the map")
  for shown in ["Y", "Z", "Q"] {
    click(viewer, "Undo")
    expect viewer.mark_of(:fort) == shown
  }
}

test "letters are the same in another tab and after a reload, aren't a change, and go with Reset" {
  set_time_limit(30m)
  (viewer, other) = (calm_city(), calm_city())
  give(viewer, :fort, "Z")
  expect other.mark_of(:fort) == "Z"
  other.tab.close()

  viewer.reload()
  expect viewer.mark_of(:fort) == "Z"
  viewer.run_to(1, 13, 5)
  expect viewer.book() == ["Day 1 | 100,000 | 0 | 0 | 95.8 min | 12:39 pm | No | No"]
  viewer.reset()
  expect viewer.mark_of(:fort) == "Q"
  click(viewer, "Undo")
  expect viewer.mark_of(:fort) == "Z"
}

test "a letter that another place has is refused, even if another tab gave it while the box was open" {
  set_time_limit(30m)
  (viewer, other) = (calm_city(), calm_city())
  type_for(viewer, :kurla, "a")
  type_for(other, :fort, "a")
  click(other, "Confirm")
  click(viewer, "Confirm")
  expect reason(viewer) is [why] and why.starts_with("You've given A to Fort.")
  expect [District.kurla, District.fort, District.bandra].map(place => viewer.mark_of(place))
    == ["▲", "A", "b"]

  viewer.tab.type("Your letter for Kurla", "k")
  expect reason(viewer).is_empty()
  click(viewer, "Confirm")
  expect (other.mark_of(:kurla), other.mark_of(:fort)) == ("K", "A")
  expect other.marks() == viewer.marks()
}

// The places whose marks change as this letter is given, with their new marks.
fn changes(viewer: Viewer, place: District, typed: Str) -> List<Text> {
  before = viewer.marks()
  give(viewer, place, typed)
  after = viewer.marks()
  District.all
    .filter(it => before[Int(it)] != after[Int(it)])
    .map(it => "{it.title} {after[Int(it)]}")
}

test "a spare stays as other letters come and go, and is the same in another tab and after a reload" {
  set_time_limit(30m)
  viewer = calm_city()
  expect changes(viewer, :fort, "B") == ["Juhu d", "Fort B"]
  expect changes(viewer, :worli, "A") == ["Bandra b", "Worli A"]
  (marks, other) = (viewer.marks(), calm_city())
  viewer.reload()
  expect viewer.marks() == marks and other.marks() == marks
  other.tab.close()

  expect changes(viewer, :fort, "") == ["Juhu B", "Fort Q"]
  expect changes(viewer, :fort, "B") == ["Juhu d", "Fort B"]
  expect changes(viewer, :worli, "") == ["Bandra A", "Worli K"]
}

test "with Mark, a drag from a place moves the map, and a click on the sea does nothing" {
  set_time_limit(30m)
  viewer = calm_city()
  viewer.tab.click("Mark")
  viewer.tap(vec2(1100, 850))
  viewer.drag(District.fort.center(), District.dadar.center())
  expect not shows_box(viewer) and viewer.tab.is_disabled("Undo")
  expect (viewer.pixel_of(:fort) - viewer.camera.to_window(District.dadar.center())).length() < 2
}

test "the keys alone give a letter, and what's typed in the box isn't a shortcut" {
  set_time_limit(30m)
  var viewer = calm_city()
  viewer.tab.press("k")
  viewer.tab.focus(css("canvas"))
  viewer.aim_by_keys(District.kurla.center())

  // The box opens with the last letter selected, and a refused one is selected too.
  for (keys, shown) in [
    (["t", "enter"].list(), "T"),
    (["7", "enter", "b", "enter"].list(), "B"),
    (["m", "escape"].list(), "B"),
    (["backspace", "enter"].list(), "▲"),
  ] {
    viewer.tab.key_down("enter")
    viewer.tab.key_repeat("enter")
    viewer.tab.key_up("enter")
    expect viewer.tab.is_focused("Your letter for Kurla")
    for key in keys { viewer.tab.press(key) }
    wait(200ms)
    expect viewer.mark_of(:kurla) == shown and viewer.tab.is_focused(css("canvas"))
    expect viewer.tab.count(css(".trial, dialog")) == 0
  }
}

pub fn fits(box: BoundingBox, width: Int, height: Int) -> Bool {
  0 <= box.x <= F64(width) - box.width and 0 <= box.y <= F64(height) - box.height
}

test "on a phone a finger can give a letter, in a box that fits" {
  set_time_limit(30m)
  viewer = Viewer(360, 640, draws: false, has_touch: true)
  (tab, kurla) = (viewer.tab, viewer.pixel_of(:kurla).to_f64())
  tab.tap("Mark")
  for (typed, shown) in [("Y", "Y"), ("", "▲")] {
    tab.finger_down(css("canvas"), kurla.x, kurla.y)
    tab.finger_up()
    wait(200ms)
    expect tab.is_focused("Your letter for Kurla")
    expect fits(tab.bounding_box(css(".letter-box")), 360, 640)
    tab.type("Your letter for Kurla", typed)
    tab.tap("Confirm")
    wait(200ms)
    expect viewer.mark_of(:kurla) == shown
  }

  // The box doesn't open under this one, so a stray click after the touch would close it.
  below = viewer.pixel_of(:mahalaxmi).to_f64()
  tab.finger_down(css("canvas"), below.x, below.y)
  tab.finger_up()
  wait(200ms)
  expect tab.is_focused("Your letter for Mahalaxmi")
}

test "the toolbar fits, clear of the card, in windows of each width" {
  set_time_limit(30m)
  viewer = Viewer(360, 640, draws: false, has_touch: each(true, false))
  viewer.tab.click("Mark")
  for width in [360, 390, 560, 601, 630, 660, 661, 667, 820, 821, 1024] {
    viewer.tab.resize(width, 640)
    wait(100ms)
    lid = viewer.tab.bounding_box(css(".lid-card"))
    for box in viewer.tab.bounding_boxes(css(".toolbar button, .hint:not(.keys) span")) {
      expect (width, fits(box, width, 640), box.overlaps(lid)) == (width, true, false)
    }
  }
}
