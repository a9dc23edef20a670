import shading { Vec2, vec2 }
import test_tabs { BoundingBox, becomes_true, css, open_tab, wait }
import ../geometry
import ../mumbai { District }
import ../viewer { Viewer, between, middle_of }

with test_tabs

const on_first_map: List<Text> = [
  "On time | 100,000 | 100,000 | the same",
  "Average journey | 95.8 min | 95.8 min | the same",
  "Last arrival | 12:39 pm | 12:39 pm | the same",
  "Longest code | 4 | 4 | the same",
  "Longest queue | 3,132 at Santacruz for Dadar | 3,132 at Santacruz for Dadar | the same",
]

// The window is large enough for the trial to hide no place.
fn with_trial_open() -> Viewer {
  viewer = Viewer(1440, 720, draws: false)
  viewer.tab.click("Trial")
  viewer
}

fn is_working(viewer: Viewer) -> Bool { viewer.tab.is_visible("Working it out…") }

fn settled_rows(viewer: Viewer) -> List<Text> {
  expect becomes_true(2s, () => not is_working(viewer))
  viewer.rows(".trial")
}

// The number on a link, or "none".
fn load(viewer: Viewer, a: District, b: District) -> Text {
  for text in viewer.tab.texts(css(".link-loads li")) {
    (link, number) = text.cut(':')
    if link == "{a.title}–{b.title}" or link == "{b.title}–{a.title}" {
      return (number else "").trim()
    }
  }

  "none"
}

test "the trial gives the first map's figures, and leaves the city as it was" {
  set_time_limit(30m)
  viewer = with_trial_open()
  expect settled_rows(viewer) == on_first_map and viewer.tab.is_visible("First map")
  expect ["In kitchens", "On the way", "At desks"].map(name => viewer.figure(name))
    == ["40,150", "59,637", "213"]
  expect viewer.tab.is_visible("9:20 am") and viewer.book().is_empty()

  expect [
    load(viewer, :dadar, :kurla),
    load(viewer, :dadar, :santacruz),
    load(viewer, :fort, :ballard),
  ] == ["40,292", "39,100", "7,600"]
  expect load(viewer, :fort, :churchgate) == "none"
    and viewer.tab.count(css(".link-loads li")) == 33
  viewer.tab.click("Trial")
  expect viewer.tab.count(css(".link-loads li")) == 0
}

test "a new link is judged against the first map, and then against one that's kept for this visit" {
  set_time_limit(30m)
  viewer = with_trial_open()
  viewer.draw_link(:dadar, :sewri)
  var wanted = on_first_map
  wanted[1] = "Average journey | 94.1 min | 95.8 min | better"
  expect settled_rows(viewer) == wanted
  expect [
    load(viewer, :dadar, :sewri),
    load(viewer, :dadar, :byculla),
    load(viewer, :byculla, :sewri),
  ] == ["8,000", "29,200", "none"]

  viewer.tab.click("Compare with this map")
  viewer.tab.click("Undo")
  wanted[1] = "Average journey | 95.8 min | 94.1 min | worse"
  expect settled_rows(viewer) == wanted and not viewer.tab.is_visible("First map")

  viewer.tab.click("Close the trial")
  viewer.tab.click("Trial")
  expect settled_rows(viewer) == wanted and viewer.tab.is_visible("Kept map")

  viewer.reload()
  viewer.tab.click("Trial")
  expect settled_rows(viewer) == on_first_map
}

test "README.md's example runs as shown, without a pause" {
  set_time_limit(30m)
  viewer = Viewer(1440, 720, draws: false)
  viewer.tab.click("Normal")
  expect viewer.card() == "▼ Q q 220" and viewer.tab.texts(css(".lid .seat")) == ["153"]
  expect viewer.crowned() == [:dadar]
  expect [District.byculla, District.fort, District.ballard].map(place => viewer.mark_of(place))
    == ["▼", "Q", "q"]

  viewer.draw_link(:dadar, :sewri)
  viewer.tab.click("Trial")
  expect settled_rows(viewer)[..2]
    == ["On time | 100,000 | 100,000 | the same", "Average journey | 94.1 min | 95.8 min | better"]
  expect load(viewer, :dadar, :sewri) == "8,000" and load(viewer, :byculla, :sewri) == "none"
}

test "four links from Dadar are better by four figures" {
  set_time_limit(30m)
  viewer = with_trial_open()
  for place in [District.goregaon, District.bhandup, District.churchgate, District.fort] {
    viewer.draw_link(:dadar, place)
  }

  expect settled_rows(viewer) == [
    "On time | 100,000 | 100,000 | the same",
    "Average journey | 94.4 min | 95.8 min | better",
    "Last arrival | 12:22 pm | 12:39 pm | better",
    "Longest code | 3 | 4 | better",
    "Longest queue | 2,100 at Goregaon for Dadar | 3,132 at Santacruz for Dadar | better",
  ]
}

// The column for the user's map.
fn own_figures(viewer: Viewer) -> List<Text> {
  _ = settled_rows(viewer)
  viewer.tab.texts(css(".trial td:nth-child(2)"))
}

test "the order in which links were drawn can break a tie, and is kept through a reload" {
  set_time_limit(30m)
  viewer = with_trial_open()
  ring: List<District> = [:santacruz, :aarey, :fort, :andheri, :santacruz]
  for stage in 1..ring.size { viewer.draw_link(ring[stage - 1], ring[stage]) }
  expect own_figures(viewer) == ["99,840", "101.6 min", "12:56 pm", "5", "2,613 at Kurla for Dadar"]

  viewer.draw_link(:aarey, :fort)
  redrawn = own_figures(viewer)
  expect redrawn == ["99,209", "104.6 min", "12:59 pm", "5", "6,503 at Santacruz for Andheri"]

  viewer.reload()
  viewer.tab.click("Trial")
  expect own_figures(viewer) == redrawn
}

test "with fewer on time nothing else is judged, and the trial follows another tab and Reset" {
  set_time_limit(30m)
  viewer = with_trial_open()
  viewer.cut_link(:dadar, :byculla)
  expect settled_rows(viewer) == [
    "On time | 86,767 | 100,000 | worse",
    "Average journey | 119.4 min | 95.8 min | not judged",
    "Last arrival | 12:59 pm | 12:39 pm | not judged",
    "Longest code | 5 | 4 | not judged",
    "Longest queue | 16,568 at Dadar for Mahalaxmi | 3,132 at Santacruz for Dadar | not judged",
  ]

  expect load(viewer, :dadar, :mahalaxmi) == "70,506"
    and load(viewer, :fort, :churchgate) == "37,200"

  viewer.tab.store(:local, "map", `{"pins":[],"lines":[]}`)
  expect own_figures(viewer) == ["0", "–", "–", "1", "–"]
  expect viewer.tab.count(css(".link-loads li")) == 0

  viewer.reset()
  viewer.click(viewer.pixel_at(between(:fort, :ballard, 0.5)))
  expect settled_rows(viewer)[..2]
    == ["On time | 92,400 | 100,000 | worse", "Average journey | 94.8 min | 95.8 min | not judged"]
  expect load(viewer, :byculla, :fort) == "6,800"
}

test "until it has caught up the trial says so, and shows no figure from an earlier map" {
  set_time_limit(30m)
  viewer = with_trial_open()
  viewer.draw_link(:dadar, :sewri)
  _ = settled_rows(viewer)

  // The second cut comes while the first one's trial is running.
  viewer.tab.click("Cut")
  for cut in [between(:dadar, :byculla, 0.5), between(:dadar, :mahalaxmi, 0.5)] {
    viewer.click_and_stay(viewer.pixel_at(cut))
    wait(settling_time + 5ms)
    expect is_working(viewer) and viewer.tab.is_disabled("Compare with this map")
    expect viewer.tab.texts(css(".trial td:nth-child(2)")).all(cell => cell == "…")
    expect viewer.tab.count(css(".verdict, .link-loads li")) == 0
  }

  var plan = first_plan
  plan.draw_link(Int(District.dadar), Int(District.sewri))
  plan.cut_link(Int(District.dadar), Int(District.byculla))
  plan.cut_link(Int(District.dadar), Int(District.mahalaxmi))
  right = Figure.on_time.shown(Trial.of(plan))
  on_time = css(".trial tr:first-child td:nth-child(2)")
  always(
    () => viewer.tab.texts(on_time) == [if is_working(viewer) { "…" } else { right[..] }],
    () => wait(1s),
  )
  expect not is_working(viewer)
}

test "the trial is the same in a flood, and the city runs on while it's open" {
  set_time_limit(30m)
  viewer = Viewer(draws: false)
  viewer.run_to(2, 10, 0)
  expect viewer.has_news("cloudburst")
  viewer.tab.click("Normal")
  viewer.tab.click("Trial")
  before = viewer.tab.texts(css(".clock"))
  wait(1s)
  expect settled_rows(viewer) == on_first_map and viewer.tab.texts(css(".clock")) != before

  viewer.run_to(2, 13, 5)
  expect viewer.book().map(row => row.ends_with(" | Yes | No")) == [true, false]
}

test "the keys open the trial, reach its buttons, and close it" {
  tab = open_tab("/")
  tab.press_in("Trial", "enter")
  wait(1s)

  // The table is the first stop.
  tab.press("tab")
  tab.press("tab")
  expect tab.is_focused("Compare with this map")
  tab.press("enter")
  expect tab.is_visible("Kept map")
  tab.press("escape")
  expect tab.count(css(".trial")) == 0 and tab.is_focused("Trial")

  for count in [1, 0] {
    tab.press("t")
    expect tab.count(css(".trial")) == count
  }
}

test "on a phone the trial and the book fit, and a finger can edit with the trial open" {
  set_time_limit(30m)
  (width, height) = each((390, 800), (360, 640), (667, 375))
  viewer = Viewer(width, height, draws: false, has_touch: true)
  tab = viewer.tab
  tab.tap("Trial")
  tab.tap("Link")
  viewer.swipe(viewer.camera.window / 2 - vec2(0, 40), viewer.camera.window / 2 - vec2(0, 70))
  viewer.swipe(viewer.pixel_of(:dadar), viewer.pixel_of(:sewri))
  expect settled_rows(viewer)[1] == "Average journey | 94.1 min | 95.8 min | better"

  boxes = [".title", ".status-panel", ".trial", ".toolbar"].map(part => tab.bounding_box(css(part)))
  for index, box in boxes {
    expect box.x >= 0 and box.x + box.width <= F64(width) and box.y >= 0
    expect boxes[..index].all(other => not other.overlaps(box))
  }

  table = tab.bounding_box(css(".trial table"))
  expect table.x + table.width <= boxes[2].x + boxes[2].width

  tab.tap("Day book")
  book = tab.bounding_box(css(".book"))
  expect book.x >= 0 and book.x + book.width <= F64(width)
}

fn boxes_of(viewer: Viewer, list: Str, part: Str) -> List<BoundingBox> {
  List.filled_by(viewer.tab.count(css("{list} li {part}")), row => {
    viewer.tab.bounding_box(css("{list} li:nth-child({row + 1}) {part}"))
  })
}

fn is_near(a: Vec2, b: Vec2) -> Bool { (a - b).length() < 1 }

// Each number has to be on its own link, or have a thread from the middle of it.
fn check_numbers(viewer: Viewer, trial: Trial) {
  threads = List.filled_by(viewer.tab.count(css(".threads path")), index => {
    path = viewer.tab.attribute(css(".threads path:nth-of-type({index + 1})"), "d") else ""
    [a, b, c, d] =
      path.split(' ').list().filter_map(word => word.to_float()) else panic("it's a line")
    (vec2(F32(a), F32(b)), vec2(F32(c), F32(d)))
  })

  has_names = viewer.tab.is_visible(css(".labels li:first-child .name"))
  var taken = boxes_of(viewer, ".labels", ".mark")
  if has_names { taken.append(boxes_of(viewer, ".labels", ".name")) }
  for index, box in boxes_of(viewer, ".link-loads", "") {
    expect not taken.any(other => other.overlaps(box))
    taken.push(box)

    link = trial.loads[index]
    (from, to) = (viewer.pixel_of(District.all[link.from]), viewer.pixel_of(District.all[link.to]))
    middle = middle_of(box)
    expect geometry.to_segment(middle, from, to) <= F32(box.height / 2) + 0.1
      or threads.any(thread => is_near(thread.0, from.mix(to, 0.5)) and is_near(thread.1, middle))
  }

  expect taken.size == 33 + (if has_names { 68 } else { 34 })
}

test "on the first map, each number is by its link, and covers no mark, name or other number" {
  set_time_limit(30m)
  (viewer, trial) = (with_trial_open(), Trial.of(first_plan))
  _ = settled_rows(viewer)
  for (width, height) in [
    (1440, 720), (1920, 1080), (1024, 768), (880, 480), (844, 390), (390, 800),
  ] {
    viewer.tab.resize(width, height)
    wait(200ms)
    check_numbers(viewer, trial)
    expect viewer.tab.count(css(".threads path")) <= 3
  }

  // With the whole map on a phone, most links are shorter than their numbers.
  viewer.tab.press("0")
  wait(200ms)
  check_numbers(viewer, trial)
}
