import shading { vec2 }
import test_tabs { css, open_tab }
import ../morning { Tally }
import ../viewer { Viewer, calm_city }

with test_tabs

fn lapses(viewer: Viewer) -> List<Text> { viewer.tab.texts(css(".lapses span")) }

test "the panel and the book account for the lunches that a cut makes late, and then miss a day" {
  set_time_limit(2h)
  viewer = calm_city()
  expect viewer.book().is_empty()
  viewer.cut_link(:fort, :ballard)
  viewer.run_to(1, 12, 55)
  expect lapses(viewer).is_empty() and viewer.book().is_empty()

  viewer.run_to(1, 13, 5)
  expect lapses(viewer) == ["7,585 late"]
  first = viewer.book()[0]
  expect first.starts_with("Day 1 | 92,415 | 7,585 | 0 | ") and first.ends_with(" | No | Yes")

  viewer.run_to(2, 8, 30)
  expect lapses(viewer) == ["7,600 missed"]
  viewer.run_to(2, 9, 0)
  viewer.tab.click("Undo")
  viewer.run_to(3, 13, 5)
  [third, second, oldest] = viewer.book() else panic("three mornings have passed")
  expect third == "Day 3 | 100,000 | 0 | 0 | 95.8 min | 12:39 pm | No | No"
  expect second.starts_with("Day 2 | 92,400 | 0 | 7,600 | ") and oldest == first
  expect lapses(viewer).is_empty()
}

test "a saved map that takes over on day 1 is a change, and the book starts afresh at each visit" {
  set_time_limit(30m)
  viewer = Viewer(draws: false)
  viewer.move_place(:wadala, vec2(950, 345))
  viewer.reload()
  viewer.run_to(1, 13, 5)
  expect viewer.book() is [row] and row.ends_with(" | No | Yes")

  viewer.reload()
  expect viewer.book().is_empty()
}

test "a hidden tab's book misses another tab's change that's undone before it's shown" {
  set_time_limit(30m)
  viewer = calm_city()
  viewer.tab.hide()
  other = calm_city()
  other.draw_link(:dadar, :fort)
  expect other.drawn_links() == [(:dadar, :fort)]
  other.click_button("Undo")
  other.tab.close()

  viewer.tab.show()
  viewer.run_to(1, 13, 5)
  expect viewer.book() == ["Day 1 | 100,000 | 0 | 0 | 95.8 min | 12:39 pm | No | No"]
}

test "a flooded morning with no lunch on time has dashes" {
  row = Row(Entry { day: 2, tally: Tally { late: 100_000 }, had_flood: true, was_changed: false })
  expect [row.journey, row.arrival, row.flood, row.changed] == ["–", "–", "Yes", "No"]
}

test "the keys open and close the book, which says that it has no days yet" {
  tab = open_tab("/")
  empty = "The book has no days yet. A morning is added at one o'clock."
  tab.press("b")
  expect tab.is_visible(empty)
  tab.press("escape")
  expect not tab.is_visible(empty)

  tab.press_in("Day book", "enter")
  expect tab.is_visible(empty)
  tab.press_in("Close", "enter")
  expect not tab.is_visible(empty) and tab.is_focused("Day book")
}

test "a full book fits on the table's first page, which is the only one shown" {
  expect data_table.Query {}.page_size >= 14
}
