// The proof that a letter changes no sign that it has nothing to do with.
part of signs

// Giving, changing or taking away the letter of `place` alters the sign of an `other` only in the
// same tier, and only if that was showing the new letter, or gets its usual sign back. `was` and
// `now` are as Signs.new claims to make them, from the letters `before` and `after`.
pub proof fn other_signs_stay(
  slots: [Slot?],
  was: Signs,
  now: Signs,
  before: Letters,
  after: Letters,
  place: Site,
  other: Site,
) {
  require 0 <= place < slots.size and 0 <= other < slots.size and other != place
  require every site in 0..slots.size { site == place or before.at(site) == after.at(site) }
  require was.are_due(slots, before) and now.are_due(slots, after)
  claim if slots[other] is some(slot)
      and has_room(slots, slot.position)
      and (was.written.get(slot), now.written.get(slot)) is (some(old_sign), some(new_sign))
      and new_sign != old_sign {
    slots[place]?.position == slot.position
      and (after.at(place) == old_sign or new_sign == usual_sign(slot.position, slot.mark))
  }
}

// The places in this position have none but its first 24 marks.
spec fn has_room(slots: [Slot?], position: Int) -> Bool {
  position >= 0 and every found in slots {
    if found is some(slot) and slot.position == position { 0 <= slot.mark < 24 }
  }
}

// The user has given this slot's usual sign to a place in its tier.
spec fn is_displaced(slot: Slot, slots: [Slot?], letters: Letters) -> Bool {
  any place, found in slots {
    found is some(other)
      and other.position == slot.position
      and letters.at(place) == usual_sign(slot.position, slot.mark)
  }
}

spec fn due_sign(place: Site, slots: [Slot?], letters: Letters) -> Sign? {
  slot = try slots[place]
  if not has_room(slots, slot.position) { return none }
  if letters.at(place) is some(letter) { return letter }
  if is_displaced(slot, slots, letters) {
    return usual_sign(slot.position, slot.mark + spare_offset)
  }

  usual_sign(slot.position, slot.mark)
}

spec fn Signs.are_due(self, slots: [Slot?], letters: Letters) -> Bool {
  (every slot, _ in @written { slots.has(slot) }) and every place, found in slots {
    if found is some(slot) and has_room(slots, slot.position) and @written.get(slot) is some(sign) {
      sign == due_sign(place, slots, letters)
    }
  }
}

// The slot has its sign, or else is waiting for its spare.
spec fn Signs.is_settled(self, found: Slot?, slots: [Slot?], letters: Letters) -> Bool {
  slot = found else return true
  @written.has(slot) or not has_room(slots, slot.position) or is_displaced(slot, slots, letters)
}

proof fn stock_is_apart(position: Int, mark: Mark, other: Mark) {
  require position >= 0 and 0 <= mark < 24 and 0 <= other < 24

  spec (usual, spare) = (usual_sign(position, mark), usual_sign(position, mark + spare_offset))
  claim mark == other or usual != usual_sign(position, other)
  claim mark == other or spare != usual_sign(position, other + spare_offset)
  claim spare != usual_sign(position, other)
  claim not ('A' <= usual <= 'Z' and 'A' <= spare <= 'Z')
}

spec fn are_rivals(slots: [Slot?], place: Site, other: Site) -> Bool {
  (slots[place], slots[other]) is (some(a), some(b))
    and a.position == b.position
    and a.mark != b.mark
    and has_room(slots, a.position)
}

proof fn due_signs_differ(slots: [Slot?], letters: Letters, place: Site, other: Site) {
  require 0 <= place < slots.size and 0 <= other < slots.size
  claim if are_rivals(slots, place, other) {
    due_sign(place, slots, letters) != due_sign(other, slots, letters)
  }

  if (slots[place], slots[other]) is (some(a), some(b)) and are_rivals(slots, place, other) {
    stock_is_apart(a.position, a.mark, b.mark)
    stock_is_apart(a.position, b.mark, a.mark)
  }
}

proof fn due_sign_is_free(signs: Signs, slots: [Slot?], letters: Letters, place: Site) {
  require 0 <= place < slots.size and signs.are_due(slots, letters)
  claim if slots[place] is some(slot)
      and not signs.written.has(slot)
      and due_sign(place, slots, letters) is some(sign) {
    signs.is_free(slot.position, sign)
  }

  prove every other in 0..slots.size {
    not are_rivals(slots, place, other)
      or due_sign(place, slots, letters) != due_sign(other, slots, letters)
  } by {
    due_signs_differ(slots, letters, place, other)
  }
}
