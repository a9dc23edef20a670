// The marks that are painted on each lid, which show when the camera is close.
import browser
import gpu
import graphics { Sampler, Texture }
import shading { Vec2, floor, log2, vec2 }
import ../hierarchy { Hierarchy }
import ../signs { Sign, Signs }

// The sheet has a cell for each digit, and then one for each sign.
const cells_across = 8
const cell_pixels = 64
const first_sign = 10

// A door's code as it's painted. Its places' marks are `count` cells, from `first` in a shared
// list.
pub data Spelling { first: u32, count: u32, door_number: u32 }

pub type Lettering { sheet: Texture, spellings: gpu.Buffer<Spelling>, cells: gpu.Buffer<u32> }

pub fn Lettering.new() -> Lettering {
  Lettering {
    sheet: write_sheet(),
    spellings: gpu.Buffer.of(List<Spelling>()),
    cells: gpu.Buffer.of(List<u32>()),
  }
}

fn write_sheet() -> Texture {
  canvas = OffscreenCanvas(cells_across * cell_pixels, cells_across * cell_pixels)
  pen = canvas.get_context("2d") else panic("a new canvas always has a pen")
  pen.font = "bold 52px system-ui, sans-serif"
  pen.text_align = :center
  pen.text_baseline = :middle
  for cell, text in List.filled_by(first_sign, digit => "{digit}")
      + signs.all.map(sign => "{sign}") {
    (column, row) = (cell % cells_across, cell / cells_across)
    pen.fill_text(
      text,
      column * cell_pixels + cell_pixels / 2,
      row * cell_pixels + cell_pixels / 2,
      max_width: 50,
    )
  }

  graphics.create_texture_from_image(canvas.transfer_to_image_bitmap(), sampler: Sampler {
    repeats: false,
  }) else panic("any GPU can hold so small a picture")
}

// Spells out the code of each site. Only the doors' are ever on a lid.
pub fn Lettering.repaint(edit self, hierarchy: Hierarchy, written: Signs) {
  var spellings = List<Spelling>(), cells = List<u32>()
  for node in hierarchy.nodes {
    on_lid = written.on_lid(node.code)
    door_number = node.mark().map(signs.door_number) else 0
    spellings.push(Spelling {
      first: u32(cells.size),
      count: u32(on_lid.size),
      door_number: u32(door_number),
    })

    for sign in on_lid { cells.push(cell_of(sign)) }
  }

  (@spellings, @cells) = (gpu.Buffer.of(spellings), gpu.Buffer.of(cells))
}

fn cell_of(sign: Sign) -> u32 {
  u32(first_sign + (signs.all.find(sign) else panic("every sign is on the sheet")))
}

// How much ink there is at a point on a lid. The places' marks are on the first line, the door's
// number is on the second, and the seat's is on the third. `at` and `pixel` are in lids' radii.
pub fn Lettering.ink(self, at: Vec2, door: u32, seat: u32, pixel: F32) -> F32 {
  spelling = @spellings.items().get(door) else return 0
  if at.y >= -0.03 {
    is_door = at.y < 0.43
    number = if is_door { spelling.door_number } else { seat +% 1 }
    line = Line {
      y: if is_door { 0.2 } else { 0.59 },
      count: digit_count(number),
      height: if is_door { 0.54 } else { 0.34 },
      spacing: 0.6,
    }

    (index, in_cell) = line.locate(at) else return 0
    return @sample(digit(number, index), in_cell, pixel / line.height)
  }

  height = min(0.58, 1.75 / F32(max(spelling.count, 1)))
  (index, in_cell) =
    Line { y: -0.31, count: spelling.count, height, spacing: 0.8 }.locate(at) else return 0
  @sample(@cells.items().get(spelling.first +% index) else 0, in_cell, pixel / height)
}

// A centered line of `count` square cells. They overlap, so `spacing` is a share of their `height`.
data Line { y: F32, count: u32, height: F32, spacing: F32 }

// Which cell a point is in, and where in that cell, from 0 to 1.
fn Line.locate(self, at: Vec2) -> (u32, Vec2)? {
  along = at.x / (@height * @spacing) + F32(@count) / 2
  down = (at.y - @y) / @height + 0.5
  if not (0 <= along < F32(@count) and 0 <= down < 1) { return none }
  (u32.wrap(along.to_int_clamped(0, 99)), vec2((along - floor(along) - 0.5) * @spacing + 0.5, down))
}

// `pixel` is measured in cells.
fn Lettering.sample(self, cell: u32, in_cell: Vec2, pixel: F32) -> F32 {
  corner = vec2(F32(cell % cells_across), F32(cell / cells_across))
  @sheet.sample(
    (corner + in_cell) / cells_across,
    mip_level: max(log2(pixel * cell_pixels) - 0.4, 0),
  ).a
}

// A door that no place serves has the number 0, which is left blank.
fn digit_count(number: u32) -> u32 {
  if number >= 100 { 3 } else if number >= 10 { 2 } else { min(number, 1) }
}

// `index` counts from the left.
fn digit(number: u32, index: u32) -> u32 {
  match digit_count(number) -% index {
    3 => number / 100
    2 => number / 10 % 10
    else => number % 10
  }
}

expect [digit(207, 0), digit(207, 1), digit(207, 2), digit(41, 0), digit(5, 0)] == [2, 0, 7, 4, 5]
expect [digit_count(0), digit_count(9), digit_count(10), digit_count(400)] == [0, 1, 2, 3]
