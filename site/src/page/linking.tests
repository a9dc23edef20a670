// Drawing a link, by a drag or by two taps. On a phone, the map has to be moved between the taps.
import shading { vec2 }
import test_tabs { css, wait }
import ../mumbai { District }
import ../viewer { Viewer, calm_city, chalk, is_near, open_sea }

with test_tabs

test "a drag links its own two places, even after a stray tap on a third" {
  set_time_limit(30m)
  viewer = Viewer(draws: false)
  viewer.tab.click("Link")
  viewer.click(viewer.pixel_of(:colaba))
  viewer.drag(viewer.pixel_of(:dadar), viewer.pixel_of(:bkc))
  expect viewer.drawn_links() == [(:dadar, :bkc)]
}

test "a drag from a place to the open sea drops a link that's been begun" {
  set_time_limit(30m)
  viewer = calm_city()
  viewer.tab.click("Link")
  viewer.click(viewer.pixel_of(:dadar))
  viewer.drag(viewer.pixel_of(:worli), viewer.pixel_at(open_sea))
  viewer.click(viewer.pixel_of(:bkc))
  expect viewer.drawn_links() == [] and viewer.tab.is_disabled("Undo")

  viewer.click(viewer.pixel_of(:dadar))
  expect viewer.drawn_links() == [(:bkc, :dadar)] and viewer.mark_of(:bkc) == "■"
}

// What the Link tool can be asked to do. `wobble` is a tap that slips a little.
type Stroke = tap(District) | wobble(District) | drag(District, District) | tap_sea

const strokes: List<Stroke> = [
  :tap(:thane), :wobble(:worli), :drag(:worli, :colaba), :drag(:colaba, :thane), :tap_sea,
]

fn draw(viewer: Viewer, stroke: Stroke) {
  match stroke {
    :tap(place) => viewer.click(viewer.pixel_of(place))
    :wobble(place) => viewer.drag(viewer.pixel_of(place), viewer.pixel_of(place) + vec2(0, 14.5))
    :drag(from, to) => viewer.drag(viewer.pixel_of(from), viewer.pixel_of(to))
    :tap_sea => viewer.click(viewer.pixel_at(open_sea))
  }
}

test "whatever came before, a drag links its two ends, and two taps link their places" {
  set_time_limit(30m)
  viewer = Viewer(draws: false)
  for first in strokes {
    for second in strokes {
      viewer.tab.click("Link")
      draw(viewer, first)
      if not viewer.tab.is_disabled("Reset the map") { viewer.reset() }
      draw(viewer, second)
      wanted: List<(District, District)> = match (first, second) {
        (_, :drag(from, to)) => [(from, to)]
        (:tap(from), :tap(to) | :wobble(to)) if from != to => [(from, to)]
        else => []
      }

      expect viewer.drawn_links() == wanted
    }
  }
}

// In a phone's window, this pixel is in the harbor, out of reach of any place.
const harbor_pixel = vec2(220, 165)

fn phone_with_link() -> Viewer {
  viewer = Viewer(360, 640, draws: false, has_touch: true, has_monsoon: false)
  viewer.tab.tap("Link")
  viewer
}

test "a link that's been begun lasts through a pan, and is one step for Undo" {
  set_time_limit(30m)
  viewer = phone_with_link()
  expect viewer.pixel_of(:bhandup).x < 0
  viewer.tap(viewer.pixel_of(:dadar))
  viewer.swipe(harbor_pixel, harbor_pixel + vec2(100, 0))
  viewer.tap(viewer.pixel_of(:bhandup))
  expect viewer.drawn_links() == [(:dadar, :bhandup)]

  viewer.tap(viewer.pixel_of(:chembur))
  expect viewer.drawn_links() == [(:dadar, :bhandup)]
  viewer.tab.tap("Undo")
  expect viewer.drawn_links() == [] and viewer.tab.is_disabled("Undo")
}

// The ways to move the camera. A pinch may begin on a place, and may even slip off it before the
// second finger lands.
type Steering =
  | swipe
  | interrupted_swipe
  | pinch
  | pinch_from(District)
  | slip_and_pinch(District)
  | mouse_drag
  | wheel
  | key_on_map(Text)
  | key_on_button(Text)

const steerings: List<Steering> = [
  :swipe, :interrupted_swipe, :pinch, :pinch_from(:dadar), :pinch_from(:wadala),
  :slip_and_pinch(:wadala), :mouse_drag, :wheel, :key_on_map("left"), :key_on_map("-"),
  :key_on_button("left"),
]

// Each of these leaves BKC and Chembur in sight.
fn steer(viewer: Viewer, steering: Steering) {
  (tab, canvas) = (viewer.tab, css("canvas"))
  match steering {
    :swipe => viewer.swipe(harbor_pixel, harbor_pixel + vec2(20, 10))
    :interrupted_swipe => {
      viewer.finger_down(harbor_pixel)
      viewer.finger_move(harbor_pixel + vec2(20, 10))
      tab.cancel_touch()
    }
    :pinch => {
      viewer.finger_down(harbor_pixel)
      pinch_at_kurla(viewer)
    }
    :pinch_from(place) => {
      viewer.finger_down(viewer.pixel_of(place))
      pinch_at_kurla(viewer)
    }
    :slip_and_pinch(place) => {
      viewer.finger_down(viewer.pixel_of(place))
      viewer.finger_move(viewer.pixel_of(:chembur))
      pinch_at_kurla(viewer)
    }
    :mouse_drag => {
      viewer.mouse_down(harbor_pixel)
      viewer.mouse_up(harbor_pixel + vec2(20, 10))
    }
    :wheel => tab.scroll_by(canvas, 0.0, 40.0)
    :key_on_map(key) => tab.press_in(canvas, key)
    :key_on_button(key) => tab.press_in("Pause", key)
  }

  wait(200ms)
}

// The second finger begins and ends on a place, where a tap would finish the link.
fn pinch_at_kurla(viewer: Viewer) {
  kurla = viewer.pixel_of(:kurla)
  viewer.finger_down(kurla, finger: 2)
  viewer.finger_move(kurla - vec2(12, 0), finger: 2)
  viewer.tab.finger_up()
  viewer.tab.finger_up(finger: 2)
}

// What's done after the first tap, and after the camera has moved.
type Ending = tap_place | tap_sea | change_tool | drag_link

test "however the camera is moved, it neither begins, finishes nor drops a link" {
  set_time_limit(30m)
  viewer = phone_with_link()
  viewer.tab.set_frame_rate(5)
  for steering in steerings {
    for (is_begun, ending) in [(false, Ending.tap_place)] + Ending.all.map(it => (true, it)) {
      // A window that turns tall starts afresh, at the same zoom.
      viewer.tab.press("0")
      for height in [300, 640] {
        viewer.tab.resize(360, height)
        wait(200ms)
      }

      viewer.tab.tap("Link")
      if is_begun { viewer.tap(viewer.pixel_of(:dadar)) }
      before = viewer.pixel_of(:bkc)
      steer(viewer, steering)
      expect viewer.pixel_of(:bkc) != before and viewer.drawn_links() == []

      match ending {
        :tap_place | :drag_link => {}
        :tap_sea => viewer.tap(vec2(300, 130))
        :change_tool => for tool in ["Cut", "Link"] { viewer.tab.tap(tool) }
      }

      bkc = viewer.pixel_of(:bkc)
      if ending == :drag_link {
        viewer.swipe(viewer.pixel_of(:chembur), bkc)
      } else {
        viewer.tap(bkc)
      }

      wanted: List<(District, District)> = match ending {
        :tap_place if is_begun => [(:dadar, :bkc)]
        :drag_link => [(:chembur, :bkc)]
        else => []
      }

      expect (steering, ending, viewer.drawn_links()) == (steering, ending, wanted)
      if not wanted.is_empty() { viewer.tab.tap("Undo") }
      expect viewer.tab.is_disabled("Undo")
    }
  }
}

fn is_ringed(viewer: Viewer, place: District) -> Bool {
  viewer.look()
  viewer.tab.set_gpu_drawing(false)
  center = viewer.pixel_of(place).to_f64()
  [(17.0, 0.0), (-17.0, 0.0), (0.0, -17.0)].all(((x, y)) => {
    is_near(viewer.tab.color_at(css("canvas"), center.x + x, center.y + y), chalk)
  })
}

test "a link's first place is ringed during a pan and a pinch, and until a tap on the sea" {
  set_time_limit(30m)
  viewer = phone_with_link()
  viewer.tap(viewer.pixel_of(:dadar))
  viewer.finger_down(harbor_pixel)
  viewer.finger_move(harbor_pixel + vec2(30, 0))
  expect is_ringed(viewer, :dadar)

  viewer.finger_down(viewer.pixel_of(:kurla), finger: 2)
  viewer.finger_move(viewer.pixel_of(:kurla) - vec2(12, 0), finger: 2)
  expect is_ringed(viewer, :dadar)

  for finger in [1, 2] { viewer.tab.finger_up(finger: finger) }
  expect is_ringed(viewer, :dadar)

  viewer.tap(vec2(300, 130))
  expect not is_ringed(viewer, :dadar)
}
