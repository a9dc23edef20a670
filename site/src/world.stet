// The city as time passes in it.
import shading { Vec2 }
import ./city { City }
import ./clock
import ./day_book { DayBook }
import ./follower { Follower }
import ./layout { Layout }
import ./letters { Letters }
import ./monsoon { Flood }
import ./mumbai
import ./network { Link, Network }
import ./paints
import ./plan { Plan }
import ./signs { Signs }
import ./traffic { Traffic }

const ticks_a_second: F32 = 20

// The page opens in mid-morning, when every kind of carrier is on the move.
const opening_time = clock.at(9, 20)

// `paints` has a color for each site, and a tin has that of its desk's door. `part_tick` is how far
// it is to the next tick, from 0 to 1. `version` goes up whenever a tin may have changed holders.
// `handling_seconds` is how long the porters had in the last frame. `plan` has all the user's
// links, flooded or not.
pub type World {
  pub readonly city: City,
  pub readonly traffic: Traffic,
  pub readonly layout: Layout,
  pub readonly followed: Follower,
  pub readonly paints: List<u32>,
  pub readonly flood: Flood? = none,
  pub readonly flooded_links: List<Link> = [],
  pub readonly version: Int = 0,
  pub readonly handling_seconds: F32 = 0,
  pub readonly book: DayBook = DayBook(),
  plan: Plan,
  has_monsoon: Bool = false,
  part_tick: F32 = 0,
}
  claim @traffic.lids.lunches.size == city.tin_count

pub fn World.new() -> World {
  built = city.build()
  var traffic = Traffic(built.network, built.lunches)
  while traffic.tick < opening_time { traffic.step() }

  var layout = Layout()
  layout.update(traffic, 0, 0)
  World {
    paints: paints.for_sites(built, traffic.yards.hierarchy),
    plan: mumbai.first_plan,
    city: built,
    followed: Follower(follower.most_interesting(traffic), traffic, layout),
    layout,
    traffic,
  }
}

// Follows the tin that's nearest to a point, if there's one within this distance.
pub fn World.follow_tin_near(edit self, at: Vec2, within: F32) {
  tin = @layout.nearest_tin(at, @traffic, within) else return
  @followed = Follower(tin, @traffic, @layout)
}

// Takes up the user's map and the monsoon's switch, which hold until the next call.
pub fn World.adopt(edit self, plan: Plan, has_monsoon: Bool = true) {
  // No tin changes color, since each keeps its desk, and each door keeps its paint.
  claim @traffic.lids.lunches == old @traffic.lids.lunches
  claim every door in @traffic.network.places.size..@traffic.network.site_count() {
    @paints.get(door) == (old @paints).get(door)
  }

  claim @book.entries == old @book.entries
  claim @runs_on_dry_links(plan, has_monsoon)

  is_changed = plan != @plan
  (@plan, @has_monsoon) = (plan, has_monsoon)
  @follow_plan()
  @book.note(@traffic.tick, is_flooded: not @flooded_links.is_empty(), is_changed: is_changed)
}

// The traffic has just those of the plan's links that no flood closes at this very tick.
spec fn World.runs_on_dry_links(self, plan: Plan, has_monsoon: Bool) -> Bool {
  every link: Link {
    is_closed =
      has_monsoon and monsoon.flood_at(@traffic.tick) is some(flood) and flood.closes(link, plan)
    @traffic.network.links.has(link) == (plan.links.has(link) and not is_closed)
  }
}

// Gives the traffic the plan's places, and those of its links that aren't flooded now.
fn World.follow_plan(edit self) {
  claim @runs_on_dry_links(old @plan, old @has_monsoon)

  @flood = if @has_monsoon { monsoon.flood_at(@traffic.tick) } else { none }
  @flooded_links = @plan.links.filter(link => @flood is some(water) and water.closes(link, @plan))

  links = @plan.links.filter(link => not @flooded_links.has(link))
  if @plan.places == @traffic.network.places and links == @traffic.network.links { return }

  @traffic.change_network(Network { places: @plan.places, links, doors: @traffic.network.doors })
  for place in 0..@traffic.network.places.size {
    @paints[place] = paints.of_place(place, @city, @traffic.yards.hierarchy)
  }

  @version += 1
}

// All that happens by the city's clock happens here, so it can't depend on how long a frame is.
fn World.step(edit self) {
  claim @runs_on_dry_links(old @plan, old @has_monsoon)

  @traffic.step()
  if clock.time_of_day(@traffic.tick) == clock.lunchtime {
    @book.add(clock.day(@traffic.tick), @traffic.morning.tally)
  }

  @follow_plan()
  @book.note(@traffic.tick, is_flooded: not @flooded_links.is_empty(), is_changed: false)
  @version += 1
}

// `seconds` have really passed, and the clock runs at `pace` times its usual speed.
pub fn World.advance(edit self, seconds: F32, pace: F32 = 1) {
  @part_tick += seconds * pace * ticks_a_second * @haste()
  while @part_tick >= 1 {
    @step()
    @part_tick -= 1
  }

  // While the clock is stopped, whatever is in midair still comes to rest.
  @handling_seconds = if pace == 0 { seconds } else { seconds * pace }
  @layout.update(@traffic, @part_tick, @handling_seconds)
  @followed.update(@traffic, @layout, @handling_seconds)
}

// The clock hurries while nothing is on the way: a little through lunch, and a lot through the
// night.
fn World.haste(self) -> F32 {
  if not @traffic.trips.is_empty() or @traffic.census().on_the_way > 0 { return 1 }
  if 7.75 <= @hour() < 16 { 3 } else { 30 }
}

// The world keeps no letters, so they can't alter what happens in it, but only how it's written.
pub fn World.signs(self, letters: Letters) -> Signs {
  Signs(@traffic.yards.hierarchy, @traffic.network.places.size, letters)
}

pub fn World.hour(self) -> F32 {
  (F32(clock.time_of_day(@traffic.tick)) + @part_tick) / F32(clock.ticks_an_hour)
}
