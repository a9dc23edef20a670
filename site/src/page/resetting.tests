// Reset, and the question that it asks first.
import test_tabs { css, wait }
import ../viewer { Viewer, calm_city, fits }

with test_tabs

const reset = "Reset the map"

fn is_asking(viewer: Viewer) -> Bool { viewer.tab.count(css("dialog.confirm")) == 1 }

// Links Dadar to Fort, and gives Fort a letter.
fn do_some_work(viewer: Viewer) {
  viewer.draw_link(:dadar, :fort)
  viewer.give_letter(:fort, "Z")
}

// The link puts Fort's mark first on the card.
fn shows_the_work(viewer: Viewer) -> Bool {
  viewer.mark_of(:fort) == "Z" and viewer.card().starts_with("Z ")
}

test "Reset asks first, and the map is still there in another tab, after Cancel and after a reload" {
  set_time_limit(30m)
  (viewer, other) = (calm_city(), calm_city())
  do_some_work(viewer)
  viewer.click_button(reset)
  expect shows_the_work(viewer) and shows_the_work(other)
  expect is_asking(viewer)
  expect viewer.tab.has_text(css("dialog"), "Your moves, links, cuts and letters will go.")

  viewer.click_button("Cancel")
  expect shows_the_work(viewer) and not is_asking(viewer)
  viewer.reload()
  expect shows_the_work(viewer)
}

// Each of these presses Reset, and doesn't confirm it.
type Slip = cancel | escape | double_click | two_enters | held_enter | two_spaces | shortcuts

fn make(viewer: Viewer, slip: Slip) {
  tab = viewer.tab
  match slip {
    :cancel => {
      tab.click(reset)
      tab.click("Cancel")
    }
    :escape => {
      tab.click(reset)
      tab.press("escape")
    }
    :double_click => tab.double_click(reset)
    :two_enters => press(viewer, ["enter", "enter"])
    :held_enter => {
      tab.focus(reset)
      tab.key_down("enter")
      for _ in 0..4 { tab.key_repeat("enter") }
      tab.key_up("enter")
    }
    :two_spaces => press(viewer, ["space", "space"])
    :shortcuts => press(viewer, ["enter", "ctrl+z", "ctrl+z", "c", "left", "escape"])
  }

  wait(200ms)
}

fn press(viewer: Viewer, keys: [Str]) {
  viewer.tab.focus(reset)
  for key in keys { viewer.tab.press(key) }
}

test "a Reset that isn't confirmed leaves the map, Undo and Redo as they were" {
  set_time_limit(30m)
  viewer = calm_city()
  do_some_work(viewer)
  viewer.give_letter(:worli, "W")
  viewer.tab.click("Undo")
  (before, fort) = (viewer.tab.stored(:local, "map"), viewer.pixel_of(:fort))
  for slip in Slip.all {
    make(viewer, slip)
    expect (slip, viewer.tab.stored(:local, "map")) == (slip, before)
    if is_asking(viewer) { viewer.tab.click("Cancel") }
    expect shows_the_work(viewer) and viewer.pixel_of(:fort) == fort
    expect viewer.tab.attribute("Mark", "aria-pressed") == "true"
  }

  viewer.click_button("Redo")
  expect viewer.mark_of(:worli) == "W"
  for _ in 0..3 { viewer.tab.click("Undo") }
  expect viewer.tab.is_disabled("Undo") and viewer.tab.is_disabled(reset)
}

test "in windows of each size the question fits, and a double click or tap doesn't confirm it" {
  set_time_limit(30m)
  has_touch = each(true, false)
  tab = Viewer(draws: false, has_touch: has_touch).tab
  tab.store(:local, "map", `{"pins":[],"lines":[]}`)
  var overlaps = 0
  for width in [320, 360, 568, 661, 1280] {
    for height in [200, 256, 360, 640] {
      tab.resize(width, height)
      tab.press_in(reset, "enter")
      wait(1s)
      box = tab.bounding_box(css("dialog"))
      expect (width, height, fits(box, width, height)) == (width, height, true)
      (button, answer) = (tab.bounding_box(reset), tab.bounding_box("Reset"))
      if answer.overlaps(button) { overlaps += 1 }
      tab.press("escape")

      // The press is on the answer's side of the button. One in a corner would go to its neighbor.
      x = (answer.x + answer.width / 2 - button.x).clamp(5, button.width - 5)
      y = button.height / 2
      if has_touch {
        tab.finger_down(reset, x, y)
        tab.finger_up()
        wait(200ms)
        tab.finger_down(css("dialog"), button.x + x - box.x, button.y + y - box.y)
        tab.finger_up()
      } else {
        tab.point_at(reset, x, y)
        tab.double_click(reset)
      }

      wait(1s)
      expect (width, height, tab.is_disabled(reset)) == (width, height, false)
      tab.press("escape")
    }
  }

  // In the smallest windows the answer opens under the finger, where Stet drops a second press.
  expect overlaps > 0 or not has_touch
}

test "a confirmed Reset is one step for Undo, by the mouse, the keys alone or a finger on a phone" {
  set_time_limit(30m)
  viewer = Viewer(draws: false, has_touch: true, has_monsoon: false)
  tab = viewer.tab
  do_some_work(viewer)
  for way in ["mouse", "keys", "finger"] {
    match way {
      "mouse" => viewer.reset()
      "keys" => press(viewer, ["enter", "tab", "enter"])
      else => {
        tab.resize(360, 640)
        tab.tap(reset)
        tab.tap("Reset")
      }
    }

    wait(200ms)
    expect (way, viewer.mark_of(:fort), viewer.card()) == (way, "Q", "▼ Q q 220")
    expect tab.is_disabled(reset) and not is_asking(viewer)
    if way == "keys" { tab.press("ctrl+z") } else { tab.tap("Undo") }
    wait(200ms)
    expect shows_the_work(viewer)
  }
}

test "Reset takes a letter that another tab gave while it was asking, and one Undo brings all back" {
  set_time_limit(30m)
  (viewer, other) = (calm_city(), calm_city())
  viewer.draw_link(:dadar, :fort)
  viewer.tab.click(reset)
  other.give_letter(:fort, "Z")
  viewer.click_button("Reset")
  expect [viewer.card(), other.card()] == ["▼ Q q 220", "▼ Q q 220"]

  viewer.click_button("Undo")
  expect viewer.drawn_links() == [(:dadar, :fort)]
  expect [viewer.card(), other.card()] == ["Z Q 292", "Z Q 292"]
}
