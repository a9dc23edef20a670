// Site 0 is a hub, with 1 and 2 below it. 3 and 4 hang from 1, and 5 from 2. 6 and 7 are an island.
fn two_trees() -> Hierarchy {
  var hierarchy = Hierarchy(8)
  for (site, parent) in [(1, 0), (2, 0), (3, 1), (4, 1), (5, 2), (7, 6)] {
    hierarchy.attach(site, parent)
  }

  hierarchy
}

test "a tin climbs only as far as it has to" {
  expect route(two_trees(), 3, 4) == [3, 1, 4]
  expect route(two_trees(), 3, 5) == [3, 1, 0, 2, 5]
  expect route(two_trees(), 5, 3) == [5, 2, 0, 1, 3]
}

test "a tin that's cut off stops at the top of its own tree" {
  expect route(two_trees(), 3, 7) == [3, 1, 0]
  expect route(two_trees(), 7, 3) == [7, 6]
}
