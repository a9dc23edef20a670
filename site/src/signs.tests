import random
import ./letters { Letter }
import ./mumbai { District, first_plan }
import ./network { Link }
import ./plan { Plan }
import ./tree_builder

const place_count = 34

fn hierarchy_of(plan: Plan) -> Hierarchy { tree_builder.hierarchy_for(plan.with_doors([])) }

fn letters_of(gifts: [(District, Letter)]) -> Letters {
  var letters = Letters()
  for (place, letter) in gifts {
    letters.give(Int(place), letter) catch _ { continue }
  }

  letters
}

fn on_map(hierarchy: Hierarchy, letters: Letters) -> List<Sign?> {
  signs = Signs(hierarchy, place_count, letters)
  hierarchy.nodes[..place_count].map(node => signs.for_place(node))
}

// The places on the first map that these letters give a new sign.
fn changes(gifts: [(District, Letter)]) -> Text {
  hierarchy = hierarchy_of(first_plan)
  (before, after) = (on_map(hierarchy, Letters()), on_map(hierarchy, letters_of(gifts)))
  District.all
    .filter(place => before[Int(place)] != after[Int(place)])
    .map(place => "{place.title} {after[Int(place)] else '-'}")
    .join(", ")
}

test "a letter changes one place's sign, and that of any in its tier which had the same" {
  expect changes([(:fort, 'Z')]) == "Fort Z"
  expect changes([(:fort, 'A')]) == "Bandra b, Fort A"
  expect changes([(:bandra, 'Q')]) == "Bandra Q, Fort ●"
  expect changes([(:fort, 'A'), (:juhu, 'R')]) == "Bandra b, Juhu R, Fort A"
  expect changes([(:fort, 'A'), (:bandra, 'Q')]) == "Bandra Q, Fort A"

  // Kurla is in another tier than Bandra, and Dadar is in none.
  expect changes([(:kurla, 'A')]) == "Kurla A"
  expect changes([(:dadar, 'A')]) == ""
}

test "a place keeps its spare while another letter comes and goes" {
  hierarchy = hierarchy_of(first_plan)
  both = on_map(hierarchy, letters_of([(:fort, 'B'), (:worli, 'A')]))
  (juhu, bandra) = (Int(District.juhu), Int(District.bandra))
  expect on_map(hierarchy, letters_of([(:fort, 'B')]))[juhu] == both[juhu]
  expect on_map(hierarchy, letters_of([(:worli, 'A')]))[bandra] == both[bandra]
}

// Checks that each place shows its letter, or else its usual sign unless a letter has taken that,
// and that the card agrees. It goes by the places' parents, and not by their marks.
fn check(plan: Plan, letters: Letters) {
  hierarchy = hierarchy_of(plan)
  signs = Signs(hierarchy, place_count, letters)
  (shown, usual) = (on_map(hierarchy, letters), on_map(hierarchy, Letters()))
  for place, node in hierarchy.nodes {
    peers = List
      .filled_by(place_count, other => Int(other))
      .filter(other => other != place and hierarchy.nodes[other].tier() == node.tier())
    if node.parent is none {
      expect shown[place] is none
      continue
    }

    sign = shown[place] else panic("a place below the top has a sign")
    expect all.has(sign) and peers.all(other => shown[other] != sign)
    if letters.at(place) is some(letter) {
      expect sign == letter
    } else if peers.all(other => letters.at(other) != usual[place]) {
      expect sign == usual[place]
    }

    // This is the lid for a door of that place.
    var way_down = List<Sign?>(), site = place
    while hierarchy.nodes[site].parent is some(parent) {
      way_down.insert(0, shown[site])
      site = parent
    }

    expect signs.for_card(node.code + [40]) == way_down.map(it => "{it else '-'}") + ["41"]
  }
}

const alphabet: List<Letter> =
  List.filled_by(26, k => Letter.of(Char(u8(65 + k))) else panic("it's a capital"))

test "on any map, a letter is its place's sign, on the lids too, and no two in a tier are alike" (
  cut: List<u8>,
  drawn: List<(District, District)>,
  gifts: List<(District, u8)>,
) {
  check(redrawn(cut, drawn), letters_of(gifts.map(((place, k)) => (place, alphabet[k % 26]))))
}

fn redrawn(cut: [u8], drawn: [(District, District)]) -> Plan {
  var plan = first_plan
  for index in cut {
    _ = plan.links.remove(Int(index) % plan.links.size)
    if plan.links.is_empty() { break }
  }

  for (from, to) in drawn { plan.draw_link(Int(from), Int(to)) }
  plan
}

test "there are signs enough for the widest tier and the deepest tree, with up to 26 letters" {
  star = List.filled_by(33, k => Link { from: 0, to: k + 1 })
  chain = List.filled_by(33, k => Link { from: k, to: k + 1 })

  // Of the hub's two branches, one has nearly all the places, so that tier starts from the
  // capitals.
  broom = List.filled_by(33, k => Link { from: if k < 3 { k } else { 3 }, to: k + 1 })
  (links, count) = (each(star, chain, broom), each(0, 1, 13, 26))
  gifts = List.filled_by(count, k => (District.all[33 - k], alphabet[k]))
  check(Plan { ..first_plan, links }, letters_of(gifts))
}

// Gives, changes and takes away letters at random. Each time, it checks who else has a new sign.
fn check_changes(hierarchy: Hierarchy, seed: Int) {
  usual = on_map(hierarchy, Letters())
  tiers = hierarchy.nodes[..place_count].map(node => node.tier())
  var rng = random.new(seed), letters = Letters(), before = usual
  for _ in 0..60 {
    (place, letter) = (rng.below(place_count), alphabet.get(rng.below(32)))
    letters.give(place, letter) catch _ { continue }
    after = on_map(hierarchy, letters)
    for other, tier in tiers {
      if other == place or after[other] == before[other] { continue }

      expect tier == tiers[place]
      was_displaced = letter is some(given) and before[other] == given
      is_crowded = tiers.count(it => it == tier) > 24
      expect was_displaced or after[other] == usual[other] or is_crowded
    }

    before = after
  }
}

test "on any map, a letter changes another place's sign only by taking it or giving it back" (
  cut: List<u8>,
  drawn: List<(District, District)>,
  seed: u16,
) {
  check_changes(hierarchy_of(redrawn(cut, drawn)), seed)
}

test "so it is in a tier of any size up to 24, whichever signs that tier starts from" {
  (stem, width) = (each(0..4), each(1..=24))
  var hierarchy = Hierarchy(place_count)
  for place in 1..=stem + width { hierarchy.attach(place, min(place - 1, stem)) }
  check_changes(hierarchy, width)
}

test "Sewri, the tenth place in its tier, has a knight, which can be told from Byculla's X" {
  var plan = first_plan
  for to in [District.bandra, District.worli, District.sewri] {
    plan.draw_link(Int(District.dadar), Int(to))
  }

  shown = on_map(hierarchy_of(plan), letters_of([(:byculla, 'X')]))
  expect shown[Int(District.byculla)] == 'X' and shown[Int(District.sewri)] == '♞'
}

// Letters and digits, each with the symbols that people take for it.
const look_alikes: List<(Char, Text)> = [
  ('A', "△∆∧⋀⟁"), ('C', "☾⊂◜"), ('D', "◗☽⫐"), ('E', "∈☰≡€"), ('H', "⊢⧦♓"), ('I', "|│┃▮▯❙❚"),
  ('J', "♪⌡"), ('L', "∟└⌞"), ('O', "○◯◦◎⭕⬭□◇"), ('P', "⚐⚑¶"), ('S', "§∫$⚡"), ('T', "⊤┬✝†"),
  ('U', "∪⊔"), ('V', "∨▽✓✔"), ('X', "×✕✖✗✘╳⨯☓❌⧖⧗"), ('Y', "⅄♈"), ('Z', "☡"), ('0', "∅⌀"),
  ('7', "⌝┐"), ('8', "∞"),
]

test "none of the program's signs is a digit, or is known to look like a letter or a digit" {
  for sign in stock {
    expect not sign.is_digit()
    expect (sign, look_alikes.filter(((_, symbols)) => symbols.contains("{sign}"))) == (sign, [])
  }
}
