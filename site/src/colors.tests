// The colors that the tins and the places wear, as the map changes.
import random
import shading { vec2 }
import ./clock
import ./mumbai { District }
import ./network { Network }
import ./paints { unpainted }
import ./report { Report }
import ./sorting { Site }
import ./visit { Visit }
import ./world { World }

const forest = vec2(160, 410)

table first_color(district: District) -> u32 {
  :andheri    => 0xff4f5e
  :bkc        => 0xff8238
  :powai      => 0xffb52e
  :mahalaxmi  => 0xffe95c
  :worli      => 0xb4e63a
  :churchgate => 0x45d962
  :nariman    => 0x1fd9b0
  :colaba     => 0x45d6ff
  :byculla    => 0x3a8cff
  :sewri      => 0x8378ff
  :mazgaon    => 0xbb62ff
  :fort       => 0xf255e8
  :ballard    => 0xff8fb8
  else        => unpainted
}

fn tin_colors(world: World) -> List<u32> {
  world.city.lunches.map(lunch => world.paints[lunch.desk.door])
}

fn place_colors(world: World) -> List<u32> { Report(world).labels.map(label => label.paint) }

fn color_of(world: World, place: District) -> u32 { place_colors(world)[Int(place)] }

// The district where a door stands, worked out from the map alone.
fn district_of(door: Site, network: Network) -> District {
  District.all.min_by(district => (district.center() - network.position(door)).length())
    else panic("there are districts")
}

fn offices(network: Network) -> List<Site> {
  List
    .filled_by(network.doors.size, index => network.places.size + index)
    .filter(door => network.door(door).kind == :office)
}

// For each office of a district, the place that serves it.
fn servers(world: World, district: District) -> List<District?> {
  offices(world.city.network)
    .filter(door => district_of(door, world.city.network) == district)
    .map(door => world.traffic.yards.hierarchy.nodes[door].parent.map(place => District.all[place]))
}

test "on the first map, each office district's place has its color, and the other 21 have none" {
  colors = place_colors(World())
  expect colors == District.all.map(first_color)
  expect colors.count(color => color == unpainted) == 21
}

test "a cut repaints the marks, and changes no color" {
  var visit = Visit()
  (tins, places, before) = (tin_colors(visit.world), place_colors(visit.world), Report(visit.world))
  visit.cut_link(:fort, :ballard)
  expect Report(visit.world).story.marks != before.story.marks
  expect Report(visit.world).followed_paint == first_color(:ballard)
  expect tin_colors(visit.world) == tins and place_colors(visit.world) == places
}

test "no color changes when a flood begins or ends" {
  set_time_limit(2m)
  var visit = Visit(has_monsoon: true)
  (tins, places) = (tin_colors(visit.world), place_colors(visit.world))
  for (hour, is_flooded) in [(9, false), (10, true), (11, false)] {
    visit.run_until(clock.on_day(2, hour, 0))
    expect visit.world.flooded_links.is_empty() != is_flooded
    expect place_colors(visit.world) == places and tin_colors(visit.world) == tins
  }
}

test "a district's color stays with its offices, and goes to the place that comes to serve them" {
  var visit = Visit()
  tins = tin_colors(visit.world)
  visit.move_place(:fort, forest)
  expect color_of(visit.world, :fort) == unpainted
  expect tin_colors(visit.world) == tins
    and tins.count(color => color == first_color(:fort)) == 6800

  heirs: List<District> = [:ballard, :churchgate, :mazgaon]
  expect servers(visit.world, :fort).all(server => server is some(place) and heirs.has(place))
  expect heirs.all(place => color_of(visit.world, place) == first_color(place))

  visit.move_place(:wadala, District.fort.center())
  expect color_of(visit.world, :wadala) == first_color(:fort)
}

test "places that share a district's offices all wear its color, until they give them back" {
  var visit = Visit()
  heirs: List<District> = [:bhandup, :aarey, :saki_naka]
  visit.move_place(:powai, forest)
  expect servers(visit.world, :powai).count(server => server is some(place) and heirs.has(place))
    == 22
  expect heirs.all(place => color_of(visit.world, place) == first_color(:powai))

  visit.move_place(:powai, District.powai.center())
  expect heirs.all(place => color_of(visit.world, place) == unpainted)
}

test "an office that no place serves keeps its color, and a place goes by most of its offices" {
  var visit = Visit()
  tins = tin_colors(visit.world)
  for place in [District.colaba, District.nariman, District.churchgate] {
    visit.move_place(place, forest)
  }

  expect servers(visit.world, :nariman) == List.filled(17, none)
  expect tin_colors(visit.world) == tins
    and tins.count(color => color == first_color(:nariman)) == 6800

  expect servers(visit.world, :fort).count(server => server == :fort) == 17
  expect servers(visit.world, :churchgate).count(server => server == :fort) == 8
  expect color_of(visit.world, :fort) == first_color(:fort)
  expect servers(visit.world, :churchgate).count(server => server == :malabar) == 5
  expect color_of(visit.world, :malabar) == first_color(:churchgate)
}

const alphabet: List<District> = [
  :andheri, :ballard, :bkc, :byculla, :churchgate, :colaba, :fort, :mahalaxmi, :mazgaon, :nariman,
  :powai, :sewri, :worli,
]

// For each place, the districts in which it serves the most offices, in the alphabet's order.
fn leaders(world: World) -> List<List<District>> {
  served = alphabet.map(district => servers(world, district))
  District.all.map(place => {
    counts = served.map(servers => servers.count(server => server == place))
    var found = List<District>()
    for index, count in counts {
      if count > 0 and count == counts.max() { found.push(alphabet[index]) }
    }

    found
  })
}

test "on any map, a tin has its own district's color, and a place that of most of its offices" {
  set_time_limit(2m)
  var world = World(), plan = mumbai.first_plan, rng = random.new(11), ties = 0
  wanted =
    world.city.lunches.map(lunch => first_color(district_of(lunch.desk.door, world.city.network)))
  for _ in 0..500 {
    (place, other) = (rng.below(plan.places.size), rng.below(plan.places.size))
    match rng.below(4) {
      0 => plan.draw_link(place, other)
      1 => plan.links.retain(link => link.from != place)
      else => plan.places[place].at = vec2(F32(rng.below(1680)), F32(rng.below(900)))
    }

    world.adopt(plan)
    expect tin_colors(world) == wanted

    leading = leaders(world)
    expect place_colors(world)
      == leading.map(found => found.first().map(first_color) else unpainted)
    ties += leading.count(found => found.size > 1)
  }

  expect ties > 20
}
