// The panels and the toolbar, in small windows.
import test_tabs { css, wait }
import ../viewer { Viewer, fits }

with test_tabs

test "on a phone, the map starts closer in, and the panels keep clear of each other" {
  set_time_limit(30m)
  tab = Viewer(390, 800).tab
  boxes =
    [".title", ".status-panel", ".lid-card", ".toolbar"].map(part => tab.bounding_box(css(part)))
  for index, box in boxes {
    expect box.x >= 0 and box.x + box.width <= 390
    expect boxes[..index].all(other => not other.overlaps(box))
  }

  expect tab.is_visible("Dadar")
}

test "the toolbar fits, clear of the card, in windows of each width" {
  set_time_limit(30m)
  viewer = Viewer(360, 640, draws: false, has_touch: each(true, false))
  viewer.tab.click("Mark")
  for width in [360, 390, 560, 601, 630, 660, 661, 667, 820, 821, 1024] {
    viewer.tab.resize(width, 640)
    wait(100ms)
    lid = viewer.tab.bounding_box(css(".lid-card"))
    for box in viewer.tab.bounding_boxes(css(".toolbar button, .hint:not(.keys) span")) {
      expect (width, fits(box, width, 640), box.overlaps(lid)) == (width, true, false)
    }
  }
}
