test "a box holds one letter from A to Z, large or small, or else nothing" {
  expect ["A", "z", "i", "O", " t "].map(typed => read_typed(typed)) == ['A', 'Z', 'I', 'O', 'T']
  expect read_typed("") is none and read_typed("  ") is none
  expect read_typed("ZZ") fails Refusal.too_long

  // Some of these are next to the letters in ASCII, and some have capitals from A to Z in Unicode.
  for typed in ["7", "?", "é", "e\u{301}", "@", "[", "`", "\{", "ı", "ſ", "Ｚ", "▼", "Z7"] {
    expect read_typed(typed) fails Refusal.not_a_letter
  }
}

test "a letter is refused for a second place, until the first has given it up" {
  var letters = Letters()
  letters.give(3, 'Z')
  letters.give(5, 'Y')
  letters.give(3, 'Z')
  expect letters.give(5, 'Z') fails Refusal.taken('Z', 3)
  expect (letters.at(3), letters.at(5)) == (some('Z'), some('Y'))

  letters.give(3, none)
  letters.give(5, 'Z')
  letters.give(4, 'Y')
  expect [letters.at(3), letters.at(4), letters.at(5)] == [none, some('Y'), some('Z')]
}
