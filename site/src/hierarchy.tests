test "marks are numbered afresh in each tier, and aren't shared between trees" {
  var hierarchy = Hierarchy(8)
  for (site, parent) in [(1, 0), (2, 0), (3, 1), (4, 1), (5, 2), (7, 6)] {
    hierarchy.attach(site, parent)
  }

  codes = hierarchy.nodes.map(node => node.code.map(mark => "{mark}").join("-"))
  expect codes == ["", "0", "1", "0-0", "0-1", "1-2", "", "2"]
  expect hierarchy.next_site(1, [0, 1]) == 4
  expect hierarchy.next_site(1, [1, 2]) == 0
  expect hierarchy.next_site(0, [2]) is none
}
