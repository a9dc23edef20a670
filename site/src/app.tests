// The page as a whole, and its picture. Each of its controls has its own tests, in page/.
import shading { Vec2, vec2 }
import test_tabs { css, open_tab, wait }
import ./clock
import ./ledger { Tin }
import ./letters { Letters }
import ./loads { Load }
import ./mumbai { District }
import ./network { Carrier, nearest_place }
import ./story { Story }
import ./stowage { outdoor_scale }
import ./viewer { Viewer, between, chalk, is_near, middle_of }
import ./visit { Visit }

with test_tabs

const ballast: u32 = 0x201e24
const road: u32 = 0x5f5044
const alarm: u32 = 0xff5a4d
const steel: u32 = 0xc4c9d1
const crate_slats: u32 = 0xa9794a

test "the first screen shows the island, its links and its tins" {
  set_time_limit(30m)
  (viewer, world) = (Viewer(), World())
  (sea, land, forest) = (
    viewer.color_at(vec2(1300, 60)),
    viewer.color_at(vec2(1590, 660)),
    viewer.color_at(vec2(100, 410)),
  )

  expect sea.b > sea.g > sea.r
  expect land.r > sea.r + 25
  expect forest.g > max(forest.r, forest.b)

  expect is_near(viewer.color_at(between(:dadar, :chembur, 0.3)), ballast)
  expect is_near(viewer.color_at(between(:chembur, :trombay, 0.5, aside: -4)), road)

  // Ballard Estate's yard has a pink ring, which is its color.
  ring = viewer.colors_around(District.ballard.center() + vec2(0, -25), 1)
  expect ring.any(color => color.r > 150 and color.r > color.b > color.g)

  // A lane's tins are of many colors, and none has reached the farthest office yet.
  doors = world.traffic.network.doors
  farthest = doors.max_by(door => door.at.x) else panic("there are doors")
  expect viewer.paints_around(doors[0].at, reach: 5).size >= 6
  expect viewer.paints_around(farthest.at).is_empty()

  // An office is slate blue, and a lane is brick red.
  expect viewer.colors_around(farthest.at, 2).all(color => color.b > color.r + 10)
  expect viewer.colors_around(doors[0].at, 5)
      .count(color => color.r > color.b + 30 and color.r < 130)
    > 10

  // A spare link is dashed, and a thread shows the followed tin's way to its desk.
  dashes =
    List.filled_by(20, k => viewer.color_at(between(:ghatkopar, :trombay, 0.4 + F32(k) / 100)))
  expect dashes.any(color => color.g > 130) and dashes.any(color => color.g < 80)
  expect viewer.colors_around(between(:byculla, :fort, 0.4), 1).any(color => color.g > 180)
  expect viewer.colors_around(between(:mahalaxmi, :churchgate, 0.7), 0).all(color => color.g < 90)
}

test "the page tells the time, counts the tins, and labels each place with its mark" {
  set_time_limit(30m)
  (viewer, traffic) = (Viewer(), World().traffic)
  census = traffic.census()
  expect viewer.tab.is_visible("9:20 am") and viewer.tab.is_visible("Day 1")
  expect viewer.figure("In kitchens") == census.at_home.with_commas()
  expect viewer.figure("On the way") == census.on_the_way.with_commas()
  expect viewer.figure("At desks") == census.at_desks.with_commas()
  expect viewer.figure("Crates opened") == traffic.score.opened.with_commas()
  expect viewer.figure("Passed on shut") == traffic.score.passed.with_commas()
  expect (viewer.figure("Cut off"), viewer.figure("Longest code")) == ("0", "4")

  expect viewer.tab.texts(css(".labels .mark"))[..7] == ["", "●", "A", "B", "C", "D", "a"]
  middle = middle_of(viewer.tab.bounding_box(css(".labels .mark", text: "▲")))
  expect (middle - viewer.pixel_at(District.kurla.center())).length() < 1

  viewer.run("Normal", 3s)
  wait(3s)
  expect viewer.tab.is_visible("9:30 am")
}

// Of the carriers of this kind, the one that's farthest from any other.
fn lone(world: World, carrier: Carrier) -> Load {
  loads = world.layout.loads
  found = loads
    .filter(load => load.carrier == carrier and load.loaded == 1)
    .max_by(
      load => loads.filter(other => other != load).map(other => (other.at - load.at).length()).min()
        else 0
    )
  found else panic("every kind is on the move")
}

test "close up, a carrier shows its crew or its cab, its crates, and their tins" {
  set_time_limit(30m)
  world = World()
  parts: List<(Carrier, Vec2, u32)> = [
    (:bicycle, vec2(5.45, 0), 0xf6f1e7),
    (:handcart, vec2(0, 8.5), 0x0e0d10),
    (:train, vec2(12, 0), 0x8c2f4b),
  ]

  var viewer = Viewer()
  for (carrier, part, color) in parts {
    load = lone(world, carrier)
    viewer.zoom_in(load.coach_position(0), 24)
    viewer.look()
    expect is_near(
      viewer.color_at(load.coach_position(0) + part.rotate(load.facing) * outdoor_scale),
      color,
      within: 24,
    )

    crate = load.crate_stand(0)
    expect is_near(
      viewer.color_at(crate.at + vec2(0, 1.7).rotate(crate.facing) * outdoor_scale),
      crate_slats,
      within: 30,
    )
    expect viewer.paints_around(crate.place_of(0, 0), reach: 0).size == 1
  }
}

test "close in on Dadar, each heap and waiting crate shows its own tins" {
  set_time_limit(30m)
  var viewer = Viewer()
  world = World()
  viewer.zoom_in(District.dadar.center(), 4.8)
  viewer.look()
  expect ["In kitchens", "On the way", "At desks"].map(name => viewer.figure(name))
    == ["40,150", "59,637", "213"]

  waiting = world.traffic.yards.bays
    .filter(bay => bay.at == Int(District.dadar))
    .flat_map(bay => [bay.heap].list() + bay.crates)
    .filter(holder => not world.traffic.ledger.contents[holder].is_empty())
  expect waiting.size > 10
  for holder in waiting {
    own = world.traffic.ledger.contents[holder].map(
      tin => world.paints[world.city.lunches[tin].desk.door]
    )

    seen = viewer.paints_around(world.layout.stands[holder].at, reach: 2)
    expect not seen.is_empty() and seen.all(paint => own.has(paint))
  }
}

test "the colors separate by lunchtime and mingle by evening, and then come night and the rain" {
  set_time_limit(30m)
  (viewer, world) = (Viewer(), World())
  doors = world.traffic.network.doors
  office_in = [District.andheri, District.worli, District.ballard].map(district => {
    office =
      doors.min_by(door => (door.at - district.center()).length()) else panic("there are doors")
    office.at
  })

  viewer.run_until(() => viewer.has_news("one o'clock"))
  viewer.look()
  expect viewer.tab.is_visible("It's one o'clock, and every lunch is on its desk.")
  expect (viewer.figure("At desks"), viewer.figure("On time")) == ("100,000", "100,000")
  expect office_in.map(at => viewer.paints_around(at)) == [[0xff4f5e], [0xb4e63a], [0xff8fb8]]
  expect viewer.paints_around(doors[0].at).is_empty()
  glow = viewer.color_at(between(:worli, :mahalaxmi, -0.35))
  expect glow.g > glow.r
  sea_at_noon = viewer.color_at(vec2(1300, 60))

  viewer.run_until(() => viewer.figure("In kitchens") == "100,000")
  viewer.run("Normal", 2s)
  viewer.look()
  expect viewer.figure("In kitchens") == "100,000"
  expect office_in.all(at => viewer.paints_around(at).is_empty())
  expect viewer.paints_around(doors[0].at).size >= 6
  expect viewer.color_at(vec2(1300, 60)).g < sea_at_noon.g - 8

  // The next morning, Hindmata floods, and Byculla's lunches have to go around by Churchgate.
  expect viewer.mark_of(:byculla) == "▼"
  viewer.run_until(() => viewer.has_news("cloudburst"))
  viewer.run("Normal", 2s)
  viewer.look()
  expect viewer.has_news("flooded Hindmata. Links through the water are closed until 10:50 am.")
  expect viewer.mark_of(:byculla) != "▼" and viewer.figure("Cut off") == "0"
  water = viewer.color_at(vec2(1030, 480))
  expect water.b > water.r + 25

  viewer.click_button("Monsoon")
  expect viewer.mark_of(:byculla) == "▼"
}

// How many tins are cut off at lunchtime, if this link is cut as the page opens.
fn stranded_by_cutting(from: District, to: District) -> Int {
  var visit = Visit()
  visit.cut_link(from, to)
  visit.run_until(clock.lunchtime)
  visit.world.traffic.census().cut_off
}

test "cutting a link leaves tins waiting in plain sight, until a new link is drawn" {
  set_time_limit(30m)
  viewer = Viewer()
  viewer.cut_link(:fort, :ballard)
  viewer.run_until(() => viewer.has_news("one o'clock"))
  viewer.look()

  // Ballard Estate's lunches get as far as the hub, and are heaped there.
  stranded = stranded_by_cutting(:fort, :ballard)
  expect stranded > 7000 and viewer.figure("Cut off") == stranded.with_commas()
  expect viewer.has_news("{stranded.with_commas()} of the lunches didn't come in time")
  expect viewer.figure("At desks") == (100_000 - stranded).with_commas()
  expect viewer.tab.texts(css(".waiting")) == ["{stranded.with_commas()} cut off"]
  expect viewer.paints_around(District.dadar.center() + vec2(10, 10), reach: 2).size == 1
  radius = stowage.heap_radius(F32(stranded)) * 1.5 + 4
  ring = viewer.colors_around(District.dadar.center() + vec2(radius, 0), 1)
  expect ring.any(color => is_near(color, alarm))
  expect not is_near(viewer.color_at(between(:fort, :ballard, 0.5, aside: -4)), road)

  viewer.draw_link(:colaba, :ballard)
  viewer.look()
  expect viewer.figure("Cut off") == "0" and viewer.tab.count(css(".waiting")) == 0
  expect viewer.figure("Longest code") == "5"
  expect is_near(viewer.color_at(between(:colaba, :ballard, 0.5, aside: -4)), road)

  // They're late from one o'clock, and aren't counted again as they come.
  expect viewer.tab.texts(css(".late")) == ["{stranded.with_commas()} late"]
  viewer.run_until(() => viewer.figure("In kitchens") == "100,000")
  expect viewer.tab.texts(css(".late")) == ["{stranded.with_commas()} late"]
}

test "the followed tin is still pink after a cut, on the map and on its card" {
  set_time_limit(30m)
  var viewer = Viewer()
  (at, marks) = (World().followed.at, viewer.card())
  viewer.cut_link(:fort, :ballard)
  viewer.zoom_in(at, 40)
  viewer.look()
  expect viewer.card() != marks
  expect viewer.paints_around(at, reach: 0) == [0xff8fb8]
  expect viewer.tab.attribute(css(".lid"), "style") is some(style) and style.contains("#ff8fb8ff")
}

test "moving a place moves its yard and its links, and Undo takes it back" {
  set_time_limit(30m)
  viewer = Viewer()
  at_sea = vec2(1000, 190)
  viewer.move_place(:wadala, at_sea)
  viewer.look()

  // The link is long enough to be a railway now. Bicycles hide parts of it.
  over_the_sea: List<F32> = [0.78, 0.81, 0.84, 0.87, 0.9]
  expect over_the_sea.any(
    share => is_near(viewer.color_at(District.dadar.center().mix(at_sea, share)), ballast)
  )
  expect viewer.color_at(at_sea).r > viewer.color_at(at_sea + vec2(60, 0)).r + 20

  viewer.tab.click("Undo")
  viewer.look()
  expect viewer.color_at(at_sea).r < 25
  expect viewer.tab.is_disabled("Undo") and viewer.tab.is_disabled("Reset the map")
}

test "redrawing the links gives the places fresh marks" {
  set_time_limit(30m)
  viewer = Viewer()
  viewer.tab.click("Link")
  viewer.click(viewer.pixel_of(:dadar))
  viewer.click(viewer.pixel_of(:bkc))
  expect (viewer.mark_of(:bkc), viewer.mark_of(:chembur)) == ("■", "◆")

  // A link that's being drawn follows the pointer.
  viewer.click(viewer.pixel_of(:colaba))
  viewer.point_at(viewer.pixel_at(vec2(1650, 400)))
  viewer.look()
  expect is_near(viewer.color_at(District.colaba.center().mix(vec2(1650, 400), 0.8)), chalk)

  // Its first place keeps a ring when there's no pointer, as after a finger is lifted.
  viewer.tab.hover("Cut")
  viewer.look()
  ring = viewer.colors_around(District.colaba.center() + vec2(17, 0) / viewer.camera.scale(), 1)
  expect ring.any(color => is_near(color, chalk))

  viewer.reset()
  expect (viewer.mark_of(:bkc), viewer.mark_of(:chembur)) == ("E", "■")
}

// The first tin that's still in its kitchen, in a lane that's well away from any sorting place.
fn tin_at_home(world: World) -> Tin {
  (network, lunches) = (world.traffic.network, world.city.lunches)
  for tin, lunch in lunches {
    is_remote =
      nearest_place(network.places, network.position(lunch.kitchen.door), within: 70) is none
    if is_remote and not world.traffic.lids.shows_desk[tin] { return tin }
  }

  panic("the kitchens aren't empty yet")
}

test "a click on a tin shows its lid, and the camera can ride along with it" {
  set_time_limit(30m)
  var viewer = Viewer()
  world = World()
  signs = world.signs(Letters())
  first = Story(world.followed.tin, world.traffic, signs)
  expect viewer.tab.is_visible(first.whereabouts) and viewer.tab.is_visible(first.decision)
  expect viewer.tab.texts(css(".lid .read")) == [first.marks[first.reading else -1]]

  tin = tin_at_home(world)
  (at, story) = (world.layout.position_of(tin, world.traffic), Story(tin, world.traffic, signs))
  viewer.zoom_in(at, 20)
  viewer.look()
  expect is_near(viewer.color_at(at + vec2(-0.2, 0)), steel, within: 45)
  viewer.click(viewer.pixel_at(at))
  expect viewer.tab.texts(css(".lid .code span")) == story.marks
  expect viewer.tab.texts(css(".lid .seat")) == ["{world.city.lunches[tin].kitchen.seat + 1}"]
  expect viewer.tab.is_visible(story.whereabouts)

  // Later it's far from home, and still in the middle of the window, in its white ring.
  viewer.zoom_in(at, 40)
  viewer.tab.click("Ride along")
  viewer.run("Fast", 3s)
  viewer.look()
  expect not viewer.tab.is_visible(story.whereabouts)
  paint = world.paints[world.city.lunches[tin].desk.door]
  expect viewer.paints_around(viewer.camera.center, reach: 1) == [paint]
  expect viewer.colors_around(viewer.camera.center + vec2(0.23, 0), 1)
    .any(color => is_near(color, chalk))
}

test "the city carries on from where it was, after the GPU is lost and found" {
  set_time_limit(30m)
  viewer = Viewer()
  viewer.run("Normal", 3s)
  viewer.tab.set_gpu_drawing(true)
  viewer.tab.lose_gpu(missing_for: 1s)
  wait(2300ms)
  expect viewer.tab.is_visible("9:30 am")
  expect viewer.color_at(vec2(100, 410)).g > viewer.color_at(vec2(100, 410)).b
  expect viewer.paints_around(World().traffic.network.doors[0].at).size >= 4
}

test "a browser with no GPU is told so" {
  expect open_tab("/").is_visible("This page needs a browser that has WebGPU.")
}
