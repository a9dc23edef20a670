import test_tabs { css, wait }
import ../mumbai { District }
import ../viewer { Viewer }
import ./letter_box { calm_city, card, give }

with test_tabs

const reset = "Reset the map"

fn is_asking(viewer: Viewer) -> Bool { viewer.tab.count(css("dialog.confirm")) == 1 }

// Links Dadar to Fort, and gives Fort a letter.
fn do_some_work(viewer: Viewer) {
  viewer.tab.click("Link")
  viewer.drag(District.dadar.center(), District.fort.center())
  give(viewer, :fort, "Z")
}

// The link puts Fort's mark first on the card.
fn shows_the_work(viewer: Viewer) -> Bool {
  viewer.mark_of(:fort) == "Z" and card(viewer).starts_with("Z ")
}

test "Reset asks first, and the map is still there in another tab, after Cancel and after a reload" {
  set_time_limit(30m)
  (viewer, other) = (calm_city(), calm_city())
  do_some_work(viewer)
  viewer.tab.click(reset)
  wait(200ms)
  expect shows_the_work(viewer) and shows_the_work(other)
  expect is_asking(viewer)
  expect viewer.tab.has_text(css("dialog"), "Your moves, links, cuts and letters will go.")

  viewer.tab.click("Cancel")
  wait(200ms)
  expect shows_the_work(viewer) and not is_asking(viewer)
  viewer.reload()
  expect shows_the_work(viewer)
}
