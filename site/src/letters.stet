// The letters that the user has given to sorting places, to be their marks.
import ./sorting { Site }

pub type Letter = Char where 'A' <= it <= 'Z'

pub type Refusal = not_a_letter | too_long | taken(letter: Letter, owner: Site)

// No two places have the same letter, since a link or a flood could bring any two into one tier.
pub type Letters { given: Map<Site, Letter> = Map() }
  claim every place, letter in @given {
    every other_place, other in @given { place == other_place or letter != other }
  }

pub fn Letters.new() -> Letters { Letters {} }

pub fn Letters.at(self, place: Site) -> Letter? { @given.get(place) }

// With none, it takes the place's letter away.
pub fn Letters.give(edit self, place: Site, letter: Letter?) {
  spec is_taken = any owner, owned in old @given { owner != place and owned == letter }
  claim fails == is_taken
  claim if fails { identical(self, old self) } else { @at(place) == letter }
  claim every other: Site { other == place or @at(other) == (old self).at(other) }

  wanted = letter else {
    _ = @given.swap_remove(place)
    return
  }

  for owner, owned in @given {
    if owned == wanted and owner != place { fail Refusal.taken(wanted, owner) }
  }

  @given[place] = wanted
}

// The letter that was typed in a box, or none if it was left empty.
pub fn read_typed(typed: Str) -> Letter? {
  var found: Letter? = none
  for char in typed.trim().chars {
    letter = Letter.of(char.upper_ascii()) else fail Refusal.not_a_letter
    if found is not none { fail Refusal.too_long }
    found = letter
  }

  found
}
