// The proof that a letter changes no sign that it has nothing to do with.
part of signs

// Giving, changing or taking away the letter of `place` alters the sign of an `other` only in the
// same tier, and only if that was showing the new letter, or gets its usual sign back. `was` and
// `now` are as Signs.new claims to make them, from the letters `before` and `after`.
pub proof fn other_signs_stay(
  marks: [PlaceMark?],
  was: Signs,
  now: Signs,
  before: Letters,
  after: Letters,
  place: Site,
  other: Site,
) {
  require 0 <= place < marks.size and 0 <= other < marks.size and other != place
  require every site in 0..marks.size { site == place or before.at(site) == after.at(site) }
  require was.are_due(marks, before) and now.are_due(marks, after)
  claim if marks[other] is some(mark)
      and has_room(marks, mark.position)
      and (was.written.get(mark), now.written.get(mark)) is (some(old_sign), some(new_sign))
      and new_sign != old_sign {
    marks[place]?.position == mark.position
      and (after.at(place) == old_sign or new_sign == mark.usual_sign())
  }
}

// README.md promises this number, so a change to the stock mustn't quietly lower it.
claim widest_steady_tier == 24

// The places in this position have none but the marks of a steady tier.
spec fn has_room(marks: [PlaceMark?], position: Int) -> Bool {
  position >= 0 and every found in marks {
    if found is some(mark) and mark.position == position { 0 <= mark.number < widest_steady_tier }
  }
}

// The user has given this mark's usual sign to a place in its tier.
spec fn is_displaced(mark: PlaceMark, marks: [PlaceMark?], letters: Letters) -> Bool {
  any place, found in marks {
    found is some(other)
      and other.position == mark.position
      and letters.at(place) == mark.usual_sign()
  }
}

spec fn due_sign(place: Site, marks: [PlaceMark?], letters: Letters) -> Sign? {
  mark = try marks[place]
  if not has_room(marks, mark.position) { return none }
  if letters.at(place) is some(letter) { return letter }
  if is_displaced(mark, marks, letters) { return mark.own_spare() }

  mark.usual_sign()
}

spec fn Signs.are_due(self, marks: [PlaceMark?], letters: Letters) -> Bool {
  (every mark, _ in @written { marks.has(mark) }) and every place, found in marks {
    if found is some(mark) and has_room(marks, mark.position) and @written.get(mark) is some(sign) {
      sign == due_sign(place, marks, letters)
    }
  }
}

// The mark has its sign, or else is waiting for its spare.
spec fn Signs.is_settled(self, found: PlaceMark?, marks: [PlaceMark?], letters: Letters) -> Bool {
  mark = found else return true
  @written.has(mark) or not has_room(marks, mark.position) or is_displaced(mark, marks, letters)
}

// In a steady tier, no two marks share a usual sign or a spare, and a capital's spare is no
// capital.
proof fn stock_is_apart(mark: PlaceMark, other: PlaceMark) {
  require mark.position == other.position >= 0
  require 0 <= mark.number < widest_steady_tier and 0 <= other.number < widest_steady_tier

  spec (usual, spare) = (mark.usual_sign(), mark.own_spare())
  claim mark == other or usual != other.usual_sign()
  claim mark == other or spare != other.own_spare()
  claim spare != other.usual_sign()
  claim not ('A' <= usual <= 'Z' and 'A' <= spare <= 'Z')
}

spec fn are_rivals(marks: [PlaceMark?], place: Site, other: Site) -> Bool {
  (marks[place], marks[other]) is (some(a), some(b))
    and a.position == b.position
    and a.number != b.number
    and has_room(marks, a.position)
}

proof fn due_signs_differ(marks: [PlaceMark?], letters: Letters, place: Site, other: Site) {
  require 0 <= place < marks.size and 0 <= other < marks.size
  claim if are_rivals(marks, place, other) {
    due_sign(place, marks, letters) != due_sign(other, marks, letters)
  }

  if (marks[place], marks[other]) is (some(a), some(b)) and are_rivals(marks, place, other) {
    stock_is_apart(a, b)
    stock_is_apart(b, a)
  }
}

proof fn due_sign_is_free(signs: Signs, marks: [PlaceMark?], letters: Letters, place: Site) {
  require 0 <= place < marks.size and signs.are_due(marks, letters)
  claim if marks[place] is some(mark)
      and not signs.written.has(mark)
      and due_sign(place, marks, letters) is some(sign) {
    signs.is_free(mark.position, sign)
  }

  prove every other in 0..marks.size {
    not are_rivals(marks, place, other)
      or due_sign(place, marks, letters) != due_sign(other, marks, letters)
  } by {
    due_signs_differ(marks, letters, place, other)
  }
}
