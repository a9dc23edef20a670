// Builds the city on the map: its blocks, the doors among them, and who cooks for whom.
import random
import shading { Vec2, noise, vec2 }
import ./geometry
import ./lids { Address, Lunch }
import ./mumbai { District }
import ./network { Door, DoorKind, Network }

pub const tin_count = 100_000

// The distance from one block to the next, street included.
pub const block_pitch: F32 = 22

// A district's blocks are looked for this many to each side of its sorting place.
const district_reach = 8

pub data Block { at: Vec2, facing: Vec2 }

// `other_blocks` are those that send and receive no lunches.
pub data City { network: Network, lunches: List<Lunch>, other_blocks: List<Block> }

pub fn build() -> City {
  var network = Network { places: mumbai.places(), links: mumbai.links(), doors: [] }
  var other_blocks = List<Block>()
  coast = mumbai.coast()
  for kind in DoorKind.all {
    blocks = District.all
      .filter(district => district.doors == kind)
      .flat_map(district => blocks_of(district, network, coast))
      .sorted_by(block => remoteness(block, kind, network))
    door_count = tin_count / kind.seats
    network.doors.extend(blocks[..door_count].map(block => Door {
      at: block.at,
      facing: block.facing,
      kind,
    }))

    other_blocks.extend(blocks[door_count..])
  }

  City { lunches: match_up(network), network, other_blocks }
}

// Each district has a grid of streets, which lines up with one of its links.
fn blocks_of(district: District, network: Network, coast: [Vec2]) -> List<Block> {
  link = network.links.first_where(link => Int(district) == link.from or Int(district) == link.to)
    else panic("every district begins linked")
  facing = (network.position(link.to) - network.position(link.from)).normalize_or_zero()

  var blocks = List<Block>()
  for row in -district_reach..district_reach {
    for column in -district_reach..district_reach {
      // The rows stand back from the link on both sides, to leave an avenue for it.
      setback: F32 = if row < 0 { -8 } else { 8 }
      offset = vec2(F32(column) + 0.5, F32(row) + 0.5) * block_pitch + vec2(0, setback)
      at = district.center() + offset.rotate(facing)
      if is_in_district(at, district) and is_clear(at, network, coast) {
        blocks.push(Block { at, facing })
      }
    }
  }

  blocks
}

// A block keeps back from its district's border, since the next one's grid runs another way.
fn is_in_district(at: Vec2, district: District) -> Bool {
  District.all.all(other => {
    toward_other = (other.center() - district.center()).normalize_or_zero()
    other == district or (district.center().mix(other.center(), 0.5) - at).dot(toward_other) > 11.5
  })
}

fn is_clear(at: Vec2, network: Network, coast: [Vec2]) -> Bool {
  mumbai.depth_in_forest(at) < -8
    and network.places.all(place => (place.at - at).length() > 31)
    and network.links.all(
      link => geometry.to_segment(at, network.position(link.from), network.position(link.to)) > 17
    )
    and geometry.to_outline(at, coast) < -16
}

// Offices crowd around their sorting places, and kitchens are more scattered.
fn remoteness(block: Block, kind: DoorKind, network: Network) -> F32 {
  distance = network.places.map(place => (place.at - block.at).length()).min() else 0
  if kind == :office { distance } else { distance + noise(block.at * 0.06) * 50 }
}

// Anyone may live anywhere, so each desk gets a kitchen at random.
fn match_up(network: Network) -> List<Lunch> {
  var kitchens = addresses(network, :lane), rng = random.new(1890)
  rng.shuffle(edit kitchens)
  desks = addresses(network, :office)
  List.filled_by(tin_count, tin => Lunch { kitchen: kitchens[tin], desk: desks[tin] })
}

fn addresses(network: Network, kind: DoorKind) -> List<Address> {
  var found = List<Address>()
  for door in network.places.size..network.site_count() {
    if network.door(door).kind != kind { continue }
    for seat in 0..kind.seats { found.push(Address { door, seat }) }
  }

  found
}
