// Builds the city on the map: its blocks, the doors among them, and who cooks for whom.
import random
import shading { Vec2, noise, vec2 }
import ./geometry
import ./lids { Address, Lunch }
import ./mumbai { District }
import ./network { Door, DoorKind, Network }
import ./plan { Plan }

pub const tin_count = 100_000

// The distance from one block to the next, street included.
const block_pitch: F32 = 22

// A district's blocks are looked for this many to each side of its sorting place.
const district_reach = 8

// A piece of ground to build on, and the direction of its street.
pub data Lot { at: Vec2, facing: Vec2, district: District }

// `districts` says where each of the network's doors stands. `houses` fill the gaps between the
// doors, and send and receive no lunches.
pub data City {
  network: Network,
  districts: List<District>,
  lunches: List<Lunch>,
  houses: List<Lot>,
}

// What has to be kept clear of buildings.
data Survey { plan: Plan, coast: List<Vec2> }

pub fn build() -> City {
  claim result.lunches.size == tin_count

  survey = Survey { plan: mumbai.first_plan, coast: mumbai.coast() }
  blocks = District.all.flat_map(district => survey.grid_of(district))

  var network = survey.plan.with_doors([]), taken = List<Lot>()
  for kind in DoorKind.all {
    best = blocks
      .filter(block => block.district.doors == kind and survey.has_room(block, 11))
      .sorted_by(remoteness)
    for block in best[..tin_count / kind.seats] {
      network.doors.push(Door { at: block.at, facing: block.facing, kind })
      taken.push(block)
    }
  }

  houses = blocks
    .filter(block => is_in_district(block, -8) and not taken.has(block))
    .flat_map(quarters)
    .filter(house => survey.has_room(house, 5))
  City { lunches: match_up(network), network, districts: taken.map(lot => lot.district), houses }
}

// Each district has a grid of streets, which lines up with one of its links.
fn Survey.grid_of(self, district: District) -> List<Lot> {
  link = @plan.links.first_where(link => Int(district) == link.from or Int(district) == link.to)
    else panic("every district begins linked")
  facing = (@plan.position(link.to) - @plan.position(link.from)).normalize_or_zero()

  var blocks = List<Lot>()
  for row in -district_reach..district_reach {
    for column in -district_reach..district_reach {
      // The rows stand back from the link on both sides, to leave an avenue for it.
      setback: F32 = if row < 0 { -8 } else { 8 }
      offset = vec2(F32(column) + 0.5, F32(row) + 0.5) * block_pitch + vec2(0, setback)
      blocks.push(Lot { at: district.center() + offset.rotate(facing), facing, district })
    }
  }

  blocks
}

fn quarters(block: Lot) -> List<Lot> {
  corners = [vec2(-1, -1), vec2(1, -1), vec2(-1, 1), vec2(1, 1)]
  corners.map(corner => Lot { ..block, at: block.at + corner.rotate(block.facing) * 4.8 })
}

fn Survey.has_room(self, lot: Lot, radius: F32) -> Bool {
  is_in_district(lot, radius + 0.5)
    and mumbai.depth_in_forest(lot.at) < -radius
    and (lot.at - lot.district.center()).length() > radius + 20
    and @plan.links.all(link => @plan.distance_to_link(lot.at, link) > radius + 6)
    and geometry.to_outline(lot.at, @coast) < -radius - 6
}

// A building keeps back from its district's border, since the next one's grid runs another way.
fn is_in_district(lot: Lot, margin: F32) -> Bool {
  center = lot.district.center()
  District.all.all(other => {
    toward_other = (other.center() - center).normalize_or_zero()
    other == lot.district or (center.mix(other.center(), 0.5) - lot.at).dot(toward_other) > margin
  })
}

// Offices crowd around their sorting places, and kitchens are more scattered.
fn remoteness(block: Lot) -> F32 {
  distance = (block.district.center() - block.at).length()
  if block.district.doors == :office { distance } else { distance + noise(block.at * 0.06) * 50 }
}

// Anyone may live anywhere, so each desk gets a kitchen at random.
fn match_up(network: Network) -> List<Lunch> {
  var kitchens = addresses(network, :lane), rng = random.new(1890)
  rng.shuffle(edit kitchens)
  desks = addresses(network, :office)
  List.filled_by(tin_count, tin => Lunch { kitchen: kitchens[tin], desk: desks[tin] })
}

fn addresses(network: Network, kind: DoorKind) -> List<Address> {
  var found = List<Address>()
  for door in network.places.size..network.site_count() {
    if network.door(door).kind != kind { continue }
    for seat in 0..kind.seats { found.push(Address { door, seat }) }
  }

  found
}
