// What the page says about the world, as plain values.
import ./day_book { Entry }
import ./letters { Letters }
import ./monsoon { Flood }
import ./morning { Tally }
import ./signs { Sign, Signs }
import ./sorting { Site }
import ./story { Story }
import ./traffic { Census, Score }
import ./world { World }
import ./yards

// A sorting place's label. A hub has no `sign`, since its code is empty. `cut_off` counts the tins
// that wait there with no way on.
pub data Label { sign: Sign?, paint: u32, cut_off: Int }

pub data Report {
  tick: Int,
  census: Census,
  score: Score,
  tally: Tally,
  entries: List<Entry>,
  longest_code: Int,
  labels: List<Label>,
  flood: Flood?,
  story: Story,
  followed_paint: u32,
}

pub fn Report.new(world: World, letters: Letters = Letters()) -> Report {
  traffic = world.traffic
  signs = world.signs(letters)
  Report {
    tick: traffic.tick,
    census: traffic.census(),
    score: traffic.score,
    tally: traffic.morning.tally,
    entries: world.book.entries,
    longest_code: traffic.longest_code(),
    labels: List.filled_by(traffic.network.places.size, place => label(world, place, signs)),
    flood: world.flood,
    story: Story(world.followed.tin, traffic, signs),
    followed_paint: world.paints[traffic.lids.lunches[world.followed.tin].desk.door],
  }
}

fn label(world: World, place: Site, signs: Signs) -> Label {
  node = world.traffic.yards.hierarchy.nodes[place]
  way_up = world.traffic.yards.bays[yards.bay_index(place, :up)]
  Label {
    sign: signs.for_place(node),
    paint: world.paints[place],
    cut_off: way_up.cut_off_count(world.traffic.ledger),
  }
}
