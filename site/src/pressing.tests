// Which place a press takes, where marks overlap. The marks are measured on the page itself.
import json
import shading { Vec2, vec2 }
import test_tabs { css }
import ./mumbai { District }
import ./network { Network }
import ./sketch { Sketch }
import ./viewer { Viewer, is_near }

with test_tabs

type Input = mouse | finger | enter

// Puts three places in a huddle, this many pixels to the right of the middle of the window. Dadar
// is moved out of their way.
fn huddle(viewer: Viewer, shift: F32) -> Network {
  var plan = Network { places: mumbai.places(), links: [], doors: [] }
  plan.places[Int(District.dadar)].at = vec2(900, 100)
  offsets: List<(District, Vec2)> = [
    (:bandra, vec2(0, 1)), (:juhu, vec2(-5, -3)), (:malad, vec2(9, 0)),
  ]
  for (place, offset) in offsets {
    pixel = viewer.camera.window / 2 + offset + vec2(shift, 0)
    plan.places[Int(place)].at = viewer.camera.to_map(pixel)
  }

  viewer.tab.store(:local, "map", json.encode(Sketch.of(plan)))
  plan
}

// The place whose mark shows in the middle of the window, and the nearest one in reach. A mark has
// a dark rim of two pixels, and covers those that come before it.
fn under_middle(viewer: Viewer) -> (District?, District?) {
  boxes = viewer.tab.bounding_boxes(css(".labels .mark"))
  middle = (viewer.camera.window / 2).to_f64()
  distances =
    boxes.map(box => (box.x + box.width / 2 - middle.x).hypot(box.y + box.height / 2 - middle.y))
  (
    District.all.last_where(place => distances[Int(place)] < boxes[Int(place)].width / 2 + 2),
    District.all.filter(place => distances[Int(place)] < 20).min_by(place => distances[Int(place)]),
  )
}

// Takes hold of what's in the middle of the window, and lets go at Thane.
fn pull(viewer: Viewer, input: Input) {
  (tab, canvas) = (viewer.tab, css("canvas"))
  (from, to) = ((viewer.camera.window / 2).to_f64(), viewer.pixel_of(:thane).to_f64())
  match input {
    :mouse => {
      tab.point_at(canvas, from.x, from.y)
      tab.pointer_down()
      tab.point_at(canvas, to.x, to.y)
      tab.pointer_up()
    }
    :finger => {
      tab.finger_down(canvas, from.x, from.y)
      tab.finger_move(canvas, to.x, to.y)
      tab.finger_up()
    }
    :enter => {
      tab.press_in(canvas, "enter")
      tab.press("up")
      thane = viewer.pixel_of(:thane).to_f64()
      tab.point_at(canvas, thane.x, thane.y)
      tab.pointer_down()
      tab.pointer_up()
    }
  }

  // The map may have been panned.
  tab.press("0")
}

// The place that has been moved, or linked to Thane.
fn taken(viewer: Viewer, before: Network) -> District? {
  after = json.decode<Sketch>(viewer.tab.stored(:local, "map") else panic("it was stored")).plan()
  District.all.first_where(place => {
    after.position(Int(place)) != before.position(Int(place))
      or after.links.any(link => link.from == Int(place))
  })
}

test "a press takes the place whose mark shows there, or else the nearest in reach" {
  set_time_limit(30m)

  // The marks grow with the window, between a least and a greatest size.
  for width in [840, 1500, 2000] {
    viewer = Viewer(width, 600, draws: false, has_touch: true)
    viewer.tab.set_frame_rate(1)
    radius = F32(viewer.tab.bounding_boxes(css(".labels .mark"))[0].width) / 2 + 2

    // These are just inside and outside the edge of Malad's mark, and then across the whole huddle.
    edges: List<F32> = [radius - 9.4, radius - 8.6]
    shifts = List.filled(6, edges).flat_map(pair => pair) + [-31, -27, -15, 4, 22, 26]
    var surprises = Set<(Input, Text)>()
    for step, shift in shifts {
      (input, tool) = (Input.all[step / 2 % 3], ["Move", "Link"][step / 2 % 2])
      plan = huddle(viewer, shift)
      viewer.tab.click(tool)
      (shown, nearest) = under_middle(viewer)
      pull(viewer, input)
      expect (shift, taken(viewer, plan)) == (shift, if shown is none { nearest } else { shown })
      if shown is not none and shown != nearest { surprises.add((input, tool)) }
    }

    expect surprises.size == 6
    viewer.tab.close()
  }
}

test "the ring is around the place whose mark the pointer is on" {
  set_time_limit(30m)
  viewer = Viewer()
  plan = huddle(viewer, 1)
  expect under_middle(viewer) == (some(District.juhu), some(District.bandra))
  viewer.point_at(viewer.camera.center)
  viewer.look()
  ringed = [District.bandra, District.juhu].filter(place => {
    [vec2(17, 0), vec2(-17, 0), vec2(0, 17), vec2(0, -17)].all(offset => {
      at = plan.position(Int(place)) + offset / viewer.camera.scale()
      viewer.colors_around(at, 1).any(color => is_near(color, 0xfff6e0))
    })
  })

  expect ringed == [:juhu]
}
