import test_tabs { css, wait }
import ../mumbai { District }
import ../viewer { Viewer, calm_city, fits, open_sea }

with test_tabs

fn shows_box(viewer: Viewer) -> Bool { viewer.tab.count(css(".letter-box")) == 1 }

fn reason(viewer: Viewer) -> List<Text> { viewer.tab.texts(css(".letter-box [role=alert]")) }

test "a letter shows at once on the map and the card, is what a sorter sees, and changes no figure" {
  set_time_limit(30m)
  viewer = calm_city()
  expect viewer.card() == "▼ Q q 220"
  var marks = viewer.marks()
  viewer.give_letter(:fort, "z")
  marks[Int(District.fort)] = "Z"
  expect viewer.marks() == marks and viewer.card() == "▼ Z q 220" and not shows_box(viewer)

  viewer.run_until(() => viewer.tab.is_visible("On a train to Byculla."))
  expect viewer.tab.is_visible(
    "Byculla reads only mark 2, and sees Z, a mark of its own: on to Fort."
  )
  viewer.run_to(1, 13, 5)
  expect viewer.book() == ["Day 1 | 100,000 | 0 | 0 | 95.8 min | 12:39 pm | No | No"]
}

test "I and O can be given, show on both sides of the lid, and leave the trial as it was" {
  set_time_limit(30m)
  viewer = calm_city()
  viewer.give_letter(:malad, "O")
  viewer.give_letter(:ballard, "I")
  expect viewer.card() == "▼ Q I 220"
  viewer.run_to(1, 14, 30)
  expect viewer.card() == "● D O 32"

  viewer.click_button("Trial")
  wait(2s)
  expect viewer.rows(".trial").map(row => row.ends_with(" | the same")) == List.filled(5, true)
}

test "a letter stays through a new link, and is one step for Undo and Redo" {
  set_time_limit(30m)
  viewer = calm_city()
  viewer.give_letter(:fort, "Z")
  viewer.draw_link(:dadar, :fort)
  expect viewer.mark_of(:fort) == "Z" and viewer.tab.texts(css(".lid .code span")) is ["Z", _, _]

  viewer.click_button("Undo")
  expect viewer.card() == "▼ Z q 220"
  viewer.click_button("Undo")
  expect viewer.card() == "▼ Q q 220" and viewer.tab.is_disabled("Undo")
  viewer.click_button("Redo")
  expect viewer.card() == "▼ Z q 220"
}

test "the hub keeps its crown, and shows its letter while a flood puts it lower down" {
  set_time_limit(30m)
  viewer = Viewer(draws: false)
  viewer.give_letter(:dadar, "W")
  viewer.give_letter(:fort, "Z")
  expect viewer.crowned() == [:dadar]
    and viewer.mark_of(:dadar) == ""
    and viewer.card() == "▼ Z q 220"
  viewer.run_to(2, 10, 0)
  expect viewer.crowned() == [:mahalaxmi]
  expect (viewer.mark_of(:dadar), viewer.mark_of(:fort)) == ("W", "Z")
  viewer.run_to(2, 11, 0)
  expect viewer.crowned() == [:dadar] and viewer.mark_of(:fort) == "Z"
}

test "what can't be used is refused with a reason, cancelling changes nothing, and an empty box takes a letter away" {
  set_time_limit(30m)
  viewer = calm_city()
  not_a_letter = "Only the letters A to Z can be used."
  for (typed, why) in [
    ("7", not_a_letter),
    ("ZZ", "A mark is just one letter."),
    ("?", not_a_letter),
    ("é", not_a_letter),
  ] {
    viewer.give_letter(:fort, typed)
    expect reason(viewer) == [why] and viewer.tab.is_focused("Your letter for Fort")
    viewer.click_button("Cancel")
    expect viewer.mark_of(:fort) == "Q" and viewer.tab.is_disabled("Undo")
  }

  viewer.type_letter(:fort, "Z")
  viewer.click_button("Cancel")
  viewer.type_letter(:fort, "Z")
  viewer.tab.press("escape")
  viewer.give_letter(:fort, "")
  expect viewer.mark_of(:fort) == "Q" and viewer.tab.is_disabled("Undo")

  for (typed, shown) in [("Z", "Z"), ("Y", "Y"), ("y", "Y"), ("", "Q")] {
    viewer.give_letter(:fort, typed)
    expect viewer.mark_of(:fort) == shown
  }

  expect viewer.tab.is_disabled("Reset the map")
  for shown in ["Y", "Z", "Q"] {
    viewer.click_button("Undo")
    expect viewer.mark_of(:fort) == shown
  }
}

test "letters are the same in another tab and after a reload, aren't a change, and go with Reset" {
  set_time_limit(30m)
  (viewer, other) = (calm_city(), calm_city())
  viewer.give_letter(:fort, "Z")
  expect other.mark_of(:fort) == "Z"
  other.tab.close()

  viewer.reload()
  expect viewer.mark_of(:fort) == "Z"
  viewer.run_to(1, 13, 5)
  expect viewer.book() == ["Day 1 | 100,000 | 0 | 0 | 95.8 min | 12:39 pm | No | No"]
  viewer.reset()
  expect viewer.mark_of(:fort) == "Q"
  viewer.click_button("Undo")
  expect viewer.mark_of(:fort) == "Z"
}

test "a letter that another place has is refused, even if another tab gave it while the box was open" {
  set_time_limit(30m)
  (viewer, other) = (calm_city(), calm_city())
  viewer.type_letter(:kurla, "a")
  other.type_letter(:fort, "a")
  other.click_button("Confirm")
  viewer.click_button("Confirm")
  expect reason(viewer) is [why] and why.starts_with("You've given A to Fort.")
  expect [District.kurla, District.fort, District.bandra].map(place => viewer.mark_of(place))
    == ["▲", "A", "b"]

  viewer.tab.type("Your letter for Kurla", "k")
  expect reason(viewer).is_empty()
  viewer.click_button("Confirm")
  expect (other.mark_of(:kurla), other.mark_of(:fort)) == ("K", "A")
  expect other.marks() == viewer.marks()
}

// The places whose marks change as this letter is given, with their new marks.
fn changes(viewer: Viewer, place: District, typed: Str) -> List<Text> {
  before = viewer.marks()
  viewer.give_letter(place, typed)
  after = viewer.marks()
  District.all
    .filter(it => before[Int(it)] != after[Int(it)])
    .map(it => "{it.title} {after[Int(it)]}")
}

test "a spare stays as other letters come and go, and is the same in another tab and after a reload" {
  set_time_limit(30m)
  viewer = calm_city()
  expect changes(viewer, :fort, "B") == ["Juhu d", "Fort B"]
  expect changes(viewer, :worli, "A") == ["Bandra b", "Worli A"]
  (marks, other) = (viewer.marks(), calm_city())
  viewer.reload()
  expect viewer.marks() == marks and other.marks() == marks
  other.tab.close()

  expect changes(viewer, :fort, "") == ["Juhu B", "Fort Q"]
  expect changes(viewer, :fort, "B") == ["Juhu d", "Fort B"]
  expect changes(viewer, :worli, "") == ["Bandra A", "Worli K"]
}

test "a place whose letter is taken away gets its spare, if its usual mark has been given since" {
  set_time_limit(30m)
  viewer = calm_city()
  expect changes(viewer, :fort, "K") == ["Worli q", "Fort K"]
  expect changes(viewer, :bandra, "Q") == ["Bandra Q"]
  expect changes(viewer, :fort, "") == ["Worli K", "Fort ●"]
  expect viewer.card() == "▼ ● q 220"
}

test "with Mark, a drag from a place moves the map, and a click on the sea does nothing" {
  set_time_limit(30m)
  viewer = calm_city()
  viewer.tab.click("Mark")
  viewer.click(viewer.pixel_at(open_sea))
  viewer.drag(viewer.pixel_of(:fort), viewer.pixel_of(:dadar))
  expect not shows_box(viewer) and viewer.tab.is_disabled("Undo")
  expect (viewer.pixel_of(:fort) - viewer.pixel_at(District.dadar.center())).length() < 2
}

test "the keys alone give a letter, and what's typed in the box isn't a shortcut" {
  set_time_limit(30m)
  var viewer = calm_city()
  viewer.tab.press("k")
  viewer.tab.focus(css("canvas"))
  viewer.aim_by_keys(District.kurla.center())

  // The box opens with the last letter selected, and a refused one is selected too.
  for (keys, shown) in [
    (["t", "enter"].list(), "T"),
    (["7", "enter", "b", "enter"].list(), "B"),
    (["m", "escape"].list(), "B"),
    (["backspace", "enter"].list(), "▲"),
  ] {
    viewer.tab.key_down("enter")
    viewer.tab.key_repeat("enter")
    viewer.tab.key_up("enter")
    expect viewer.tab.is_focused("Your letter for Kurla")
    for key in keys { viewer.tab.press(key) }
    wait(200ms)
    expect viewer.mark_of(:kurla) == shown and viewer.tab.is_focused(css("canvas"))
    expect viewer.tab.count(css(".trial, dialog")) == 0
  }
}

test "on a phone a finger can give a letter, in a box that fits" {
  set_time_limit(30m)
  viewer = Viewer(360, 640, draws: false, has_touch: true)
  (tab, kurla) = (viewer.tab, viewer.pixel_of(:kurla))
  tab.tap("Mark")
  for (typed, shown) in [("Y", "Y"), ("", "▲")] {
    viewer.tap(kurla)
    expect tab.is_focused("Your letter for Kurla")
    expect fits(tab.bounding_box(css(".letter-box")), 360, 640)
    tab.type("Your letter for Kurla", typed)
    tab.tap("Confirm")
    wait(200ms)
    expect viewer.mark_of(:kurla) == shown
  }

  // The box doesn't open under this one, so a stray click after the touch would close it.
  viewer.tap(viewer.pixel_of(:mahalaxmi))
  expect tab.is_focused("Your letter for Mahalaxmi")
}
