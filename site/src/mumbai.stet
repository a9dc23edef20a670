// A loose sketch of Mumbai, lying on its side so that it fills a window. North is to the left, the
// harbor is above, and the Arabian Sea is below.
import json { Json }
import shading { Vec2, vec2 }
import ./network { DoorKind, Link, Place }
import ./plan { Plan }

pub const map_size = vec2(1680, 900)

// A district is built around the sorting place that it begins with, which has the same name.
pub table District | title: Str       | x: F32 | y: F32 | doors: DoorKind {
  dadar            | "Dadar"          | 900    | 480    | :lane
  santacruz        | "Santacruz"      | 620    | 615    | :lane
  bandra           | "Bandra"         | 690    | 735    | :lane
  juhu             | "Juhu"           | 520    | 715    | :lane
  andheri          | "Andheri"        | 490    | 535    | :office
  goregaon         | "Goregaon"       | 320    | 635    | :lane
  versova          | "Versova"        | 385    | 750    | :lane
  malad            | "Malad"          | 225    | 740    | :lane
  borivali         | "Borivali"       | 105    | 630    | :lane
  aarey            | "Aarey"          | 300    | 505    | :lane
  kurla            | "Kurla"          | 665    | 325    | :lane
  bkc              | "BKC"            | 690    | 465    | :office
  saki_naka        | "Saki Naka"      | 540    | 395    | :lane
  ghatkopar        | "Ghatkopar"      | 585    | 205    | :lane
  bhandup          | "Bhandup"        | 355    | 255    | :lane
  powai            | "Powai"          | 405    | 385    | :office
  vikhroli         | "Vikhroli"       | 450    | 160    | :lane
  mulund           | "Mulund"         | 275    | 145    | :lane
  thane            | "Thane"          | 125    | 215    | :lane
  chembur          | "Chembur"        | 800    | 225    | :lane
  trombay          | "Trombay"        | 735    | 120    | :lane
  wadala           | "Wadala"         | 935    | 345    | :lane
  mahim            | "Mahim"          | 860    | 610    | :lane
  mahalaxmi        | "Mahalaxmi"      | 1140   | 600    | :office
  worli            | "Worli"          | 1005   | 665    | :office
  malabar          | "Malabar Hill"   | 1215   | 725    | :lane
  churchgate       | "Churchgate"     | 1370   | 610    | :office
  nariman          | "Nariman Point"  | 1465   | 700    | :office
  colaba           | "Colaba"         | 1520   | 590    | :office
  byculla          | "Byculla"        | 1150   | 440    | :office
  sewri            | "Sewri"          | 1055   | 340    | :office
  mazgaon          | "Mazgaon"        | 1260   | 350    | :office
  fort             | "Fort"           | 1350   | 475    | :office
  ballard          | "Ballard Estate" | 1475   | 445    | :office
}

District is Json

pub fn District.center(self) -> Vec2 { vec2(@x, @y) }

// Each place, and those that it's linked to. The last few links close loops, so they begin spare.
const neighbors: List<(District, List<District>)> = [
  (:dadar, [:santacruz, :kurla, :chembur, :wadala, :mahim, :mahalaxmi, :byculla]),
  (:santacruz, [:bandra, :juhu, :andheri, :goregaon]),
  (:goregaon, [:versova, :malad, :borivali, :aarey]),
  (:kurla, [:bkc, :saki_naka, :ghatkopar, :bhandup]),
  (:bhandup, [:powai, :vikhroli, :mulund, :thane]),
  (:chembur, [:trombay]),
  (:mahalaxmi, [:worli, :malabar, :churchgate]),
  (:churchgate, [:nariman, :colaba]),
  (:byculla, [:sewri, :mazgaon, :fort]),
  (:fort, [:ballard, :churchgate]),
  (:saki_naka, [:andheri]),
  (:ghatkopar, [:trombay]),
]

// The map as the city begins with it, and as Reset leaves it.
pub const first_plan = Plan {
  places: District.all.map(district => Place { name: district.title, at: district.center() }),
  links: neighbors.flat_map(((from, others)) => others.map(to => Link {
    from: Int(from),
    to: Int(to),
  })),
}

// The corners of the coast: down the sea side from Gorai to Colaba, and back by the harbor.
const coast_corners: List<(F32, F32)> = [
  (20, 560), (10, 700), (60, 790), (130, 770), (190, 830), (270, 830), (300, 745), (325, 830),
  (410, 845), (460, 795), (560, 800), (620, 790), (690, 840), (760, 815), (765, 730), (775, 665),
  (830, 700), (900, 700), (895, 800), (960, 765), (1050, 755), (1100, 700), (1140, 770),
  (1230, 815), (1320, 850), (1310, 770), (1285, 715), (1330, 690), (1385, 715), (1420, 790),
  (1510, 790), (1545, 710), (1600, 700), (1680, 740), (1650, 630), (1600, 540), (1575, 430),
  (1500, 355), (1400, 365), (1340, 280), (1230, 260), (1170, 305), (1100, 250), (1000, 255),
  (925, 265), (915, 170), (860, 75), (760, 25), (660, 55), (635, 135), (540, 90), (430, 70),
  (360, 85), (270, 45), (150, 80), (50, 120), (15, 260), (45, 400),
]

pub fn coast() -> List<Vec2> { rounded(rounded(coast_corners.map(((x, y)) => vec2(x, y)))) }

// Cuts off each corner of an outline.
fn rounded(outline: [Vec2]) -> List<Vec2> {
  var points = List<Vec2>()
  for index, corner in outline {
    next = outline[(index + 1) % outline.size]
    points.extend([corner.mix(next, 0.25), corner.mix(next, 0.75)])
  }

  points
}

// How far a point is inside the forest of the national park. It's negative outside.
pub fn depth_in_forest(at: Vec2) -> F32 {
  (1 - ((at - vec2(160, 410)) / vec2(165, 115)).length()) * 130
}
