import shading { vec2 }
import test_tabs { css }
import ../mumbai { District }
import ../viewer { calm_city }

with test_tabs

test "a tin whose office no place serves has no marks but its seat's, and is cut off in the end" {
  set_time_limit(30m)
  viewer = calm_city()

  // They stand apart in the forest, so that none is dropped on another.
  for index, place in [District.ballard, District.fort, District.colaba, District.churchgate] {
    viewer.move_place(place, vec2(70 + F32(index) * 50, 410))
  }

  expect viewer.card() == "" and viewer.tab.texts(css(".lid .seat")) == ["153"]
  expect viewer.tab.is_visible("Malad reads only mark 4, and finds none: on to Goregaon.")

  viewer.run_until(() => viewer.tab.has_text(css(".story"), "Cut off at"))
  expect viewer.tab.is_visible(
    "It will wait until there's a way to desk 153, beyond any bicycle's reach."
  )
}
