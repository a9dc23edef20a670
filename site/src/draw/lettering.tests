test "the sheet has a cell of its own for each sign, and for each letter from A to Z" {
  expect signs.all.size == Set.of(signs.all).size
  expect first_sign + signs.all.size <= cells_across * cells_across
  for letter in "ABCDEFGHIJKLMNOPQRSTUVWXYZ".chars {
    expect signs.all[Int(cell_of(letter)) - first_sign] == letter
  }
}
