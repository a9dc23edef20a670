// How marks are written. A sorting place's mark is a shape or a letter, and a door's is a number.
import ./sorting { Mark }

const shapes = "●▲■◆★✚▼◐✱✕"
const capitals = "ABCDEFGHJKLMNPQRSTUVWXYZ"
const small_letters = "abdefghkmnqrtuy"

// There are more signs than places, so no two in a tier look alike.
pub const signs: List<Text> = spell_out(shapes + capitals + small_letters)

fn spell_out(text: Str) -> List<Text> {
  var letters = List<Text>()
  for letter in text.chars { letters.push("{letter}") }
  letters
}

// The positions on a lid take turns to start from the shapes, the capitals and the small letters.
pub fn sign_index(position: Int, mark: Mark) -> Int {
  first = [0, shapes.char_count(), shapes.char_count() + capitals.size][position % 3]
  (first + mark) % signs.size
}

pub fn for_place(position: Int, mark: Mark) -> Text { signs[sign_index(position, mark)] }

pub fn door_number(mark: Mark) -> Int { mark + 1 }

// The last mark on a lid is its door's.
pub fn for_lid(lid: [Mark]) -> List<Text> {
  List.filled_by(lid.size, position => {
    if position == lid.size - 1 {
      "{door_number(lid[position])}"
    } else {
      for_place(position, lid[position])
    }
  })
}

expect for_lid([2, 1, 40]) == ["■", "B", "41"]
expect [for_place(0, 1), for_place(1, 0), for_place(2, 0), for_place(2, 15)] == ["▲", "A", "a", "●"]
