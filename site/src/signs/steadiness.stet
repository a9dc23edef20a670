// The proof that a letter changes no sign that it has nothing to do with.
part of signs

// Giving, changing or taking away the letter of `place` alters the sign of an `other` only in the
// same tier, and only if that was showing the new letter, or gets its usual sign back. `was` and
// `now` are as Signs.new claims to make them, from the letters `before` and `after`.
pub proof fn other_signs_stay(
  marks: [PlaceMark?],
  was: Signs,
  now: Signs,
  before: Letters,
  after: Letters,
  place: Site,
  other: Site,
) {
  require 0 <= place < marks.size and 0 <= other < marks.size and other != place
  require every site in 0..marks.size { site == place or before.at(site) == after.at(site) }
  require was.are_due(marks, before) and now.are_due(marks, after)
  claim if marks[other] is some(mark)
      and has_room(marks, mark.position)
      and (was.written.get(mark), now.written.get(mark)) is (some(old_sign), some(new_sign))
      and new_sign != old_sign {
    marks[place]?.position == mark.position
      and (after.at(place) == old_sign or new_sign == usual_sign(mark.position, mark.number))
  }
}

// The places in this position have none but its first 24 marks.
spec fn has_room(marks: [PlaceMark?], position: Int) -> Bool {
  position >= 0 and every found in marks {
    if found is some(mark) and mark.position == position { 0 <= mark.number < 24 }
  }
}

// The user has given this mark's usual sign to a place in its tier.
spec fn is_displaced(mark: PlaceMark, marks: [PlaceMark?], letters: Letters) -> Bool {
  any place, found in marks {
    found is some(other)
      and other.position == mark.position
      and letters.at(place) == usual_sign(mark.position, mark.number)
  }
}

spec fn due_sign(place: Site, marks: [PlaceMark?], letters: Letters) -> Sign? {
  mark = try marks[place]
  if not has_room(marks, mark.position) { return none }
  if letters.at(place) is some(letter) { return letter }
  if is_displaced(mark, marks, letters) {
    return usual_sign(mark.position, mark.number + spare_offset)
  }

  usual_sign(mark.position, mark.number)
}

spec fn Signs.are_due(self, marks: [PlaceMark?], letters: Letters) -> Bool {
  (every mark, _ in @written { marks.has(mark) }) and every place, found in marks {
    if found is some(mark) and has_room(marks, mark.position) and @written.get(mark) is some(sign) {
      sign == due_sign(place, marks, letters)
    }
  }
}

// The mark has its sign, or else is waiting for its spare.
spec fn Signs.is_settled(self, found: PlaceMark?, marks: [PlaceMark?], letters: Letters) -> Bool {
  mark = found else return true
  @written.has(mark) or not has_room(marks, mark.position) or is_displaced(mark, marks, letters)
}

proof fn stock_is_apart(position: Int, mark: Mark, other: Mark) {
  require position >= 0 and 0 <= mark < 24 and 0 <= other < 24

  spec (usual, spare) = (usual_sign(position, mark), usual_sign(position, mark + spare_offset))
  claim mark == other or usual != usual_sign(position, other)
  claim mark == other or spare != usual_sign(position, other + spare_offset)
  claim spare != usual_sign(position, other)
  claim not ('A' <= usual <= 'Z' and 'A' <= spare <= 'Z')
}

spec fn are_rivals(marks: [PlaceMark?], place: Site, other: Site) -> Bool {
  (marks[place], marks[other]) is (some(a), some(b))
    and a.position == b.position
    and a.number != b.number
    and has_room(marks, a.position)
}

proof fn due_signs_differ(marks: [PlaceMark?], letters: Letters, place: Site, other: Site) {
  require 0 <= place < marks.size and 0 <= other < marks.size
  claim if are_rivals(marks, place, other) {
    due_sign(place, marks, letters) != due_sign(other, marks, letters)
  }

  if (marks[place], marks[other]) is (some(a), some(b)) and are_rivals(marks, place, other) {
    stock_is_apart(a.position, a.number, b.number)
    stock_is_apart(a.position, b.number, a.number)
  }
}

proof fn due_sign_is_free(signs: Signs, marks: [PlaceMark?], letters: Letters, place: Site) {
  require 0 <= place < marks.size and signs.are_due(marks, letters)
  claim if marks[place] is some(mark)
      and not signs.written.has(mark)
      and due_sign(place, marks, letters) is some(sign) {
    signs.is_free(mark.position, sign)
  }

  prove every other in 0..marks.size {
    not are_rivals(marks, place, other)
      or due_sign(place, marks, letters) != due_sign(other, marks, letters)
  } by {
    due_signs_differ(marks, letters, place, other)
  }
}
