import ./tree_builder

test "a plan is saved and read back exactly" (
  moves: List<(District, u16, u16)>,
  drawn: List<(District, District)>,
) {
  var plan = mumbai.first_plan
  for (place, x, y) in moves { plan.places[Int(place)].at = vec2(F32(x) / 41, F32(y) / 73) }
  for (from, to) in drawn { plan.draw_link(Int(from), Int(to)) }
  expect json.decode<Sketch>(json.encode(Sketch.of(plan))).plan() == plan
}

test "any sketch puts every place on the map, and has a hierarchy" (sketch: Sketch) {
  plan = sketch.plan()
  expect plan.places.all(place => 0 <= place.at.x <= 1680 and 0 <= place.at.y <= 900)
  expect tree_builder.hierarchy_for(plan.with_doors([])).nodes.size == District.all.size
}

test "a sketch whose place isn't at a number can't be read" {
  expect json.try_decode<Sketch>(`{"pins":[{"place":"dadar","x":1,"y":2}],"lines":[]}`) is not none
  expect json.try_decode<Sketch>(`{"pins":[{"place":"dadar","x":"NaN","y":2}],"lines":[]}`) is none
}

test "letters are saved and read back exactly" (gifts: List<(District, u8)>) {
  var given = Letters()
  for (place, number) in gifts {
    given.give(Int(place), Letter.of(Char(65 + number % 27))) catch _ { continue }
  }

  plan = mumbai.first_plan
  saved = json.decode<Sketch>(json.encode(Sketch.of(plan, letters: given)))
  expect saved.letters() == given and saved.plan() == plan
}

test "a map that was saved before there were letters still loads, and has none" {
  saved = json.decode<Sketch>(
    `{"pins":[{"place":"fort","x":1,"y":2}],"lines":[{"from":"dadar","to":"fort","is_drawn":true}]}`
  )

  expect saved.plan().position(Int(District.fort)) == vec2(1, 2) and saved.plan().links.size == 1
  expect saved.letters() == Letters()
}

fn with_initials(initials: Str) -> Sketch? {
  json.try_decode<Sketch>(`{"pins":[],"lines":[],"initials":[` + initials + "]}")
}

test "a saved letter is one of A to Z, and one that's saved twice stays with the first place" {
  expect with_initials(`{"place":"fort","letter":"7"}`) is none
  twice = with_initials(`{"place":"fort","letter":"Z"},{"place":"dadar","letter":"Z"}`)
  given = (twice else panic("it can be read")).letters()
  expect given.at(Int(District.fort)) == 'Z' and given.at(Int(District.dadar)) is none
}
