import ./planner

test "a plan is saved and read back exactly" (
  moves: List<(District, u16, u16)>,
  drawn: List<(District, District)>,
) {
  var plan = Network { places: mumbai.places(), links: mumbai.links(), doors: [] }
  for (place, x, y) in moves { plan.places[Int(place)].at = vec2(F32(x) / 41, F32(y) / 73) }
  for (from, to) in drawn { plan.draw_link(Int(from), Int(to)) }
  expect json.decode<Sketch>(json.encode(Sketch.of(plan))).plan() == plan
}

test "any sketch puts every place on the map, and can be planned" (sketch: Sketch) {
  plan = sketch.plan()
  expect plan.places.all(place => 0 <= place.at.x <= 1680 and 0 <= place.at.y <= 900)
  expect planner.plan(plan).nodes.size == District.all.size
}

test "a sketch whose place isn't at a number can't be read" {
  expect json.try_decode<Sketch>(`{"pins":[{"place":"dadar","x":1,"y":2}],"lines":[]}`) is not none
  expect json.try_decode<Sketch>(`{"pins":[{"place":"dadar","x":"NaN","y":2}],"lines":[]}`) is none
}
