// How marks are written. A sorting place's mark is a shape or a letter, and a door's is a number.
import ./hierarchy { Hierarchy, Node }
import ./letters { Letters }
import ./sorting { Mark, Site }

part signs/steadiness

pub type Sign = Char

const shapes = "●▲■◆★✚▼◐✱♞"
const capitals = "ABCDEFGHJKLMNPQRSTUVWXYZ"
const small_letters = "abdefghkmnqrtuy"

// The signs that the program chooses from. There are more of them than places.
const stock: List<Sign> = spell_out(shapes + capitals + small_letters)

// The program never chooses I or O, which look like digits, but the user may.
pub const all: List<Sign> = stock + spell_out("IO")

fn spell_out(text: Str) -> List<Sign> {
  var spelled = List<Sign>()
  for sign in text.chars { spelled.push(sign) }
  spelled
}

// The sign that's so many steps along the stock, going round from where this position starts. The
// positions on a lid take turns to start from the shapes, the capitals and the small letters.
fn stock_sign(position: Int, steps: Int) -> Sign {
  first = [0, shapes.char_count(), shapes.char_count() + capitals.size][position % 3]
  stock[(first + steps) % stock.size]
}

// A mark's own spare is this far along the stock from its usual sign. That's too far for both to
// be capitals, so the user can't take the spare of a place whose usual sign they've taken.
const spare_offset = stock.size - capitals.size

// In a tier of more places than this, the last ones' spares would come round the end of the stock,
// and be the first ones' usual signs. It's the number of capitals.
const widest_steady_tier = stock.size - spare_offset

// A place's mark, and the position that it has on a lid.
data PlaceMark { position: Int, number: Mark }

fn PlaceMark.usual_sign(self) -> Sign { stock_sign(@position, @number) }

fn PlaceMark.own_spare(self) -> Sign { stock_sign(@position, @number + spare_offset) }

// A place at the top of a tree has no mark.
fn place_mark_of(node: Node) -> PlaceMark? {
  PlaceMark { position: node.tier() - 1, number: try node.mark() }
}

// The sign for each place's mark. The map, the drawn lids and the card all read it from here.
pub type Signs { written: Map<PlaceMark, Sign> = Map() }
  // No sign stands for two marks in the same position.
  claim every mark, sign in @written {
    every other_mark, other in @written {
      mark == other_mark or mark.position != other_mark.position or sign != other
    }
  }

// The user's letters come first, then the usual signs that they leave free, and then spares.
pub fn Signs.new(hierarchy: Hierarchy, place_count: Size, letters: Letters) -> Signs {
  require place_count <= hierarchy.nodes.size
  spec nodes = hierarchy.nodes

  // Every place has a sign, unless it's at the top of a tree.
  claim every place in 0..place_count {
    (result.for_place(nodes[place]) is none) == (nodes[place].parent is none)
  }

  // The sign is the user's letter, if the place has one.
  claim every place in 0..place_count {
    if nodes[place].parent is not none and letters.at(place) is some(letter) {
      result.for_place(nodes[place]) == letter
    }
  }

  // A sorter is never shown the same sign for two places.
  claim every place in 0..place_count {
    every other in 0..place_count {
      if place != other and nodes[place].tier() == nodes[other].tier() > 0 {
        result.for_place(nodes[place]) != result.for_place(nodes[other])
      }
    }
  }

  // In a tier that has room for its spares, each place has the sign that's due to it.
  claim result.are_due(nodes[..place_count].map(place_mark_of), letters)

  marks = hierarchy.nodes[..place_count].map(place_mark_of)
  var signs = Signs.of_letters(marks, letters)
  signs.add_usual_signs(marks, letters)
  signs.add_spares(marks, letters)
  signs
}

// Each place that has a letter gets it.
fn Signs.of_letters(marks: [PlaceMark?], letters: Letters) -> Signs {
  proved require are_all_different(marks)
  claim result.shows_letters(marks, letters) and result.are_due(marks, letters)

  var signs = Signs {}
  for place, found in marks {
    invariant signs.shows_letters(marks[..place], letters)
    invariant every mark, sign in signs.written {
      any done in 0..place { marks[done] == mark and letters.at(done) == sign }
    }

    if (found, letters.at(place)) is (some(mark), some(letter)) { signs.offer(mark, letter) }
  }

  signs
}

// Each other place gets its usual sign, unless a letter has taken that. Here and in `add_spares`,
// only the proof reads `letters`.
fn Signs.add_usual_signs(edit self, marks: [PlaceMark?], letters: Letters) {
  proved require @shows_letters(marks, letters) and @are_due(marks, letters)
  claim @shows_letters(marks, letters) and @are_due(marks, letters)
  claim every found in marks { @is_settled(found, marks, letters) }

  for place, found in marks {
    invariant @shows_letters(marks, letters) and @are_due(marks, letters)
    invariant every done in marks[..place] { @is_settled(done, marks, letters) }

    mark = found else continue
    proof due_sign_is_free(self, marks, letters, place)
    @offer(mark, mark.usual_sign())
  }
}

// Each place that's left gets a spare.
fn Signs.add_spares(edit self, marks: [PlaceMark?], letters: Letters) {
  proved require @shows_letters(marks, letters) and @are_due(marks, letters)
  proved require every found in marks { @is_settled(found, marks, letters) }
  claim @shows_letters(marks, letters) and @are_due(marks, letters)
  claim every found in marks {
    if found is some(mark) { @written.has(mark) }
  }

  for place, found in marks {
    invariant @shows_letters(marks, letters) and @are_due(marks, letters)
    invariant every other in marks { @is_settled(other, marks, letters) }
    invariant every done in marks[..place] {
      if done is some(mark) { @written.has(mark) }
    }

    mark = found else continue
    if @written.has(mark) { continue }
    proof due_sign_is_free(self, marks, letters, place)
    @written[mark] = @free_spare(mark)
  }
}

spec fn are_all_different(marks: [PlaceMark?]) -> Bool {
  every place, found in marks {
    every earlier in 0..place { found is none or found != marks[earlier] }
  }
}

spec fn Signs.shows_letters(self, marks: [PlaceMark?], letters: Letters) -> Bool {
  every place, found in marks {
    if (found, letters.at(place)) is (some(mark), some(letter)) { @written.get(mark) == letter }
  }
}

fn Signs.is_free(self, position: Int, sign: Sign) -> Bool {
  not @written.any((mark, written) => mark.position == position and written == sign)
}

// The mark takes this sign, unless it has one already or another in its position has this one.
fn Signs.offer(edit self, mark: PlaceMark, sign: Sign) {
  if not @written.has(mark) and @is_free(mark.position, sign) { @written[mark] = sign }
}

// A mark's own spare is always free, unless its tier is wider than `widest_steady_tier`. Only then
// does the search go on, to the next sign that's free.
fn Signs.free_spare(self, mark: PlaceMark) -> Sign {
  claim @is_free(mark.position, result)
  claim if @is_free(mark.position, mark.own_spare()) { result == mark.own_spare() }

  for beyond in 0..stock.size {
    sign = stock_sign(mark.position, mark.number + spare_offset + beyond)
    if @is_free(mark.position, sign) { return sign }
  }

  panic("there are more signs than places")
}

// What a place shows on the map.
pub fn Signs.for_place(self, node: Node) -> Sign? { @written.get(try place_mark_of(node)) }

// The signs of the places on a lid. Its last mark is its door's, which is a number.
pub fn Signs.on_lid(self, lid: [Mark]) -> List<Sign> {
  claim result.size == max(lid.size - 1, 0)

  // For each place whose code the lid begins with, it has the sign that the map shows.
  claim every node: Node {
    if 0 < node.tier() < lid.size and lid[..node.tier()] == node.code {
      @for_place(node) == result[node.tier() - 1]
    }
  }

  List.filled_by(
    max(lid.size - 1, 0),
    position => @written[PlaceMark { position, number: lid[position] }],
  )
}

pub fn door_number(mark: Mark) -> Int { mark + 1 }

// All of a lid's marks, as the card shows them.
pub fn Signs.for_card(self, lid: [Mark]) -> List<Text> {
  door = lid.last() else return []
  @on_lid(lid).map(sign => "{sign}") + ["{door_number(door)}"]
}

expect [stock_sign(0, 1), stock_sign(1, 0), stock_sign(2, 0), stock_sign(2, 15)]
  == ['▲', 'A', 'a', '●']
