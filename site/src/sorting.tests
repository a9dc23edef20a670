// He reads the second mark, and sends a 3 to site 30 and a 4 to site 40.
fn second_tier_sorter() -> Sorter {
  Sorter { position: 1, branches: Map.of([3, 4], mark => (mark, mark * 10)) }
}

test "a sorter sends his own marks down, and every other lid up" {
  sorter = second_tier_sorter()
  expect sorter.way_for([4, 3, 4]) == :down(30)
  expect sorter.way_for([3, 4]) == :down(40)
  expect sorter.way_for([3, 5, 3]) == :up
  expect sorter.way_for([3]) == :up
}

test "a crate stays packed while its tins go one way, even if their marks differ" {
  sorter = second_tier_sorter()
  (near, next_door, far, short) = ([0, 3, 7], [0, 3, 8], [1, 6, 9], [2])
  expect sorter.way_for_crate([near[..], next_door[..]]) == some(:down(30))
  expect sorter.way_for_crate([far[..], short[..]]) == some(:up)
  expect sorter.way_for_crate([near[..], next_door[..], far[..]]) is none
}
