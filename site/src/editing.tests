// Changing the map and steering the camera, on the page. These go by the labels, not the picture.
import shading { vec2 }
import test_tabs { wait }
import ./mumbai { District }
import ./viewer { Viewer }

with test_tabs

test "the user's map is still there after a reload" {
  set_time_limit(10m)
  viewer = Viewer(draws: false)
  viewer.drag(District.wadala.center(), vec2(1000, 190))
  viewer.tab.click("Link")
  viewer.drag(District.dadar.center(), District.bkc.center())
  viewer.reload()
  expect viewer.mark_of(:bkc) == "■"
  expect (viewer.pixel_of(:wadala) - viewer.camera.to_window(vec2(1000, 190))).length() < 1.5
}
