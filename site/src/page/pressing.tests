// Which place a press takes, where marks overlap. The marks are measured on the page itself.
import shading { Vec2, vec2 }
import test_tabs { css }
import ../mumbai { District }
import ../plan { Plan }
import ../viewer { Viewer, chalk, is_near }

with test_tabs

type Input = mouse | finger | enter

// Puts three places in a huddle, this many pixels to the right of the middle of the window. Dadar
// is moved out of their way.
fn huddle(viewer: Viewer, shift: F32) -> Plan {
  var plan = Plan { ..mumbai.first_plan, links: [] }
  plan.places[Int(District.dadar)].at = vec2(900, 100)
  offsets: List<(District, Vec2)> = [
    (:bandra, vec2(0, 1)), (:juhu, vec2(-5, -3)), (:malad, vec2(9, 0)),
  ]
  for (place, offset) in offsets {
    pixel = viewer.camera.window / 2 + offset + vec2(shift, 0)
    plan.places[Int(place)].at = viewer.camera.to_map(pixel)
  }

  viewer.save_plan(plan)
  plan
}

// The place whose mark shows in the middle of the window, and the nearest one in reach. A mark has
// a dark rim of two pixels, and covers those that come before it.
fn under_middle(viewer: Viewer) -> (District?, District?) {
  boxes = viewer.tab.bounding_boxes(css(".labels .mark"))
  middle = (viewer.camera.window / 2).to_f64()
  distances =
    boxes.map(box => (box.x + box.width / 2 - middle.x).hypot(box.y + box.height / 2 - middle.y))
  (
    District.all.last_where(place => distances[Int(place)] < boxes[Int(place)].width / 2 + 2),
    District.all.filter(place => distances[Int(place)] < 20).min_by(place => distances[Int(place)]),
  )
}

// Takes hold of what's in the middle of the window, and lets go at Thane.
fn pull(viewer: Viewer, input: Input) {
  (from, to) = (viewer.camera.window / 2, viewer.pixel_of(:thane))
  match input {
    :mouse => viewer.drag(from, to)
    :finger => viewer.swipe(from, to)
    :enter => {
      viewer.tab.press_in(css("canvas"), "enter")
      viewer.tab.press("up")
      viewer.click(viewer.pixel_of(:thane))
    }
  }

  // The map may have been panned.
  viewer.tab.press("0")
}

// The place that has been moved, or linked to Thane.
fn taken(viewer: Viewer, before: Plan) -> District? {
  after = viewer.saved_plan() else panic("it was stored")
  District.all.first_where(place => {
    after.position(Int(place)) != before.position(Int(place))
      or after.links.any(link => link.from == Int(place))
  })
}

test "a press takes the place whose mark shows there, or else the nearest in reach" {
  set_time_limit(30m)

  // The marks grow with the window, between a least and a greatest size.
  for width in [840, 1500, 2000] {
    viewer = Viewer(width, 600, draws: false, has_touch: true)
    viewer.tab.set_frame_rate(1)
    radius = F32(viewer.tab.bounding_boxes(css(".labels .mark"))[0].width) / 2 + 2

    // These are just inside and outside the edge of Malad's mark, and then across the whole huddle.
    edges: List<F32> = [radius - 9.4, radius - 8.6]
    shifts = List.filled(6, edges).flat_map(pair => pair) + [-31, -27, -15, 4, 22, 26]
    var surprises = Set<(Input, Text)>()
    for step, shift in shifts {
      (input, tool) = (Input.all[step / 2 % 3], ["Move", "Link"][step / 2 % 2])
      plan = huddle(viewer, shift)
      viewer.tab.click(tool)
      (shown, nearest) = under_middle(viewer)
      pull(viewer, input)
      expect (shift, taken(viewer, plan)) == (shift, if shown is none { nearest } else { shown })
      if shown is not none and shown != nearest { surprises.add((input, tool)) }
    }

    expect surprises.size == 6
    viewer.tab.close()
  }
}

test "the ring is around the place whose mark the pointer is on" {
  set_time_limit(30m)
  viewer = Viewer()
  plan = huddle(viewer, 1)
  expect under_middle(viewer) == (some(District.juhu), some(District.bandra))
  viewer.point_at(viewer.camera.window / 2)
  viewer.look()
  ringed = [District.bandra, District.juhu].filter(place => {
    [vec2(17, 0), vec2(-17, 0), vec2(0, 17), vec2(0, -17)].all(offset => {
      at = plan.position(Int(place)) + offset / viewer.camera.scale()
      viewer.colors_around(at, 1).any(color => is_near(color, chalk))
    })
  })

  expect ringed == [:juhu]
}

test "a drag from a mark takes that place, though the one underneath is nearer" {
  set_time_limit(30m)
  viewer = Viewer(draws: false)
  below_juhu = viewer.pixel_of(:juhu) + vec2(0, 4)
  viewer.drag(viewer.pixel_of(:bandra), below_juhu)
  (juhu, bandra) = (viewer.pixel_of(:juhu), viewer.pixel_of(:bandra))
  expect (bandra - juhu - vec2(0, 4)).length() < 0.5

  viewer.drag(below_juhu, below_juhu + vec2(0, 60))
  expect (viewer.pixel_of(:juhu) - juhu - vec2(0, 60)).length() < 1
  expect viewer.pixel_of(:bandra) == bandra

  viewer.click_button("Undo")
  viewer.tab.click("Link")
  viewer.drag(below_juhu, viewer.pixel_of(:mahim))
  expect viewer.drawn_links() == [(:juhu, :mahim)]
}
