// The city as time passes in it.
import shading { Vec2 }
import ./city { City }
import ./clock
import ./day_book { DayBook }
import ./follower { Follower }
import ./layout { Layout }
import ./letters { Letters }
import ./monsoon { Flood }
import ./network { Link, Network }
import ./paints
import ./signs { Signs }
import ./traffic { Traffic }

const ticks_a_second: F32 = 20

// The page opens in mid-morning, when every kind of carrier is on the move.
const opening_time = clock.at(9, 20)

// `paints` has a color for each site, and a tin has that of its desk's door. `part_tick` is how far
// it is to the next tick, from 0 to 1. `version` goes up whenever a tin may have changed holders.
// `handling_seconds` is how long the porters had in the last frame. `planned_links` are the
// user's, flooded or not.
pub type World {
  pub readonly city: City,
  pub readonly traffic: Traffic,
  pub readonly layout: Layout,
  pub readonly followed: Follower,
  pub readonly paints: List<u32>,
  pub readonly flood: Flood? = none,
  pub readonly flooded_links: List<Link> = [],
  pub readonly version: Int = 0,
  pub readonly handling_seconds: F32 = 0,
  pub readonly book: DayBook = DayBook(),
  planned_links: List<Link>,
  part_tick: F32 = 0,
}
  claim @traffic.lids.lunches.size == city.tin_count

pub fn World.new() -> World {
  built = city.build()
  var traffic = Traffic(built.network, built.lunches)
  while traffic.tick < opening_time { traffic.step() }

  var layout = Layout()
  layout.update(traffic, 0, 0)
  World {
    paints: paints.for_sites(built, traffic.yards.hierarchy),
    planned_links: built.network.links,
    city: built,
    followed: Follower(follower.most_interesting(traffic), traffic, layout),
    layout,
    traffic,
  }
}

// Follows the tin that's nearest to a point, if there's one within this distance.
pub fn World.follow_tin_near(edit self, at: Vec2, within: F32) {
  tin = @layout.nearest_tin(at, @traffic, within) else return
  @followed = Follower(tin, @traffic, @layout)
}

// Takes up the plan's places, and those of its links that aren't flooded, if they've changed.
pub fn World.adopt(edit self, plan: Network, has_monsoon: Bool = true) {
  // No tin changes color, since each keeps its desk, and each door keeps its paint.
  claim @traffic.lids.lunches == old @traffic.lids.lunches
  claim every door in @traffic.network.places.size..@traffic.network.site_count() {
    @paints.get(door) == (old @paints).get(door)
  }

  claim @book.entries == old @book.entries

  flood = if has_monsoon { monsoon.flood_at(@traffic.tick) } else { none }
  @flood = flood
  @flooded_links = plan.links.filter(link => flood is some(water) and water.closes(link, plan))

  is_changed = plan.places != @traffic.network.places or plan.links != @planned_links
  @book.note(@traffic.tick, is_flooded: not @flooded_links.is_empty(), is_changed: is_changed)
  @planned_links = plan.links

  links = plan.links.filter(link => not @flooded_links.has(link))
  if plan.places == @traffic.network.places and links == @traffic.network.links { return }

  @traffic.change_network(Network { places: plan.places, links, doors: @traffic.network.doors })
  for place in 0..@traffic.network.places.size {
    @paints[place] = paints.of_place(place, @city, @traffic.yards.hierarchy)
  }

  @version += 1
}

// `seconds` have really passed, and the clock runs at `pace` times its usual speed.
pub fn World.advance(edit self, seconds: F32, pace: F32 = 1) {
  @part_tick += seconds * pace * ticks_a_second * @haste()
  while @part_tick >= 1 {
    @traffic.step()
    if clock.time_of_day(@traffic.tick) == clock.lunchtime {
      @book.add(clock.day(@traffic.tick), @traffic.morning.tally)
    }

    @part_tick -= 1
    @version += 1
  }

  // While the clock is stopped, whatever is in midair still comes to rest.
  @handling_seconds = if pace == 0 { seconds } else { seconds * pace }
  @layout.update(@traffic, @part_tick, @handling_seconds)
  @followed.update(@traffic, @layout, @handling_seconds)
}

// The clock hurries while nothing is on the way: a little through lunch, and a lot through the
// night.
fn World.haste(self) -> F32 {
  if not @traffic.trips.is_empty() or @traffic.census().on_the_way > 0 { return 1 }
  if 7.75 <= @hour() < 16 { 3 } else { 30 }
}

// The world keeps no letters, so they can't alter what happens in it, but only how it's written.
pub fn World.signs(self, letters: Letters) -> Signs {
  Signs(@traffic.yards.hierarchy, @traffic.network.places.size, letters)
}

pub fn World.hour(self) -> F32 {
  (F32(clock.time_of_day(@traffic.tick)) + @part_tick) / F32(clock.ticks_an_hour)
}
