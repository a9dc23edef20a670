// The whole delivery, a tick at a time: bicycles, handcarts and trains between the yards and doors.
import ./clock
import ./doorsteps { Doorstep, are_at_own_doors }
import ./ledger { Holder, Ledger, Tin }
import ./lids { Lids, Lunch }
import ./network { Carrier, Link, Network }
import ./planner
import ./routing
import ./sorting { Site }
import ./yards { Crate, Yards, are_distinct, crate_size }

// A carrier stands at the platform for this long, while it's loaded.
pub const loading_ticks = 7

// A carrier that has set off always finishes its trip, even if its link is cut behind it.
pub data Trip { from: Site, to: Site, carrier: Carrier, crates: List<Crate>, start: Int, end: Int }

// When a bay last sent a carrier, and for how many ticks it has had something to send.
data Departures { last: Int = 0, waited: Int = 0 }

// What has happened since the lunches were packed. `opened` and `passed` count the crates that came
// to a sorting place.
pub data Score { on_time: Int = 0, late: Int = 0, opened: Int = 0, passed: Int = 0 }

pub type Traffic {
  pub readonly network: Network,
  pub readonly ledger: Ledger,
  pub readonly lids: Lids,
  pub readonly yards: Yards,
  pub readonly doorsteps: List<Doorstep>,
  pub readonly trips: List<Trip> = [],
  pub readonly tick: Int = clock.lunches_packed,
  pub readonly score: Score = Score {},
  departures: List<Departures>,
}
  claim @yards.accounts_for(@ledger)
  claim @yards.are_in_order(@lids, @ledger)
  claim are_at_own_doors(@doorsteps, @yards, @lids, @ledger)
  // No tin is carried to a door but its own.
  claim every tin in 0..@ledger.spots.size {
    if @yards.post_of(tin, @ledger) is some(:bound(to)) and @network.is_door(to) {
      @lids.door_shown(tin) == to
    }
  }
  claim @yards.hierarchy.nodes.size == @network.site_count()
    and planner.hangs_from_places(@yards.hierarchy, @network)
  claim @lids.lunches.size == @ledger.spots.size and @doorsteps.size == @network.doors.size
  // A crate that has left its bay is on just one carrier, which is going where the crate is bound.
  claim every trip in @trips {
    every crate in trip.crates { @yards.post_outside(crate) == :bound(trip.to) }
  }
  claim every holder: Holder {
    if @yards.post_outside(holder) is some(:bound(_)) {
      any trip in @trips { trip.crates.has(holder) }
    }
  }
  claim every trip in @trips { are_distinct(trip.crates) }
  claim every later, trip in @trips {
    every earlier in 0..later {
      every crate in trip.crates { not @trips[earlier].crates.has(crate) }
    }
  }
  // Each door has two holders of its own.
  claim every index, doorstep in @doorsteps {
    doorstep.site == @network.places.size + index
      and doorstep.delivered == index * 2 + 1
      and doorstep.ready == index * 2 + 2
  }
  claim every doorstep in @doorsteps {
    @yards.post_outside(doorstep.delivered) == :indoors
      and @yards.post_outside(doorstep.ready) == :indoors
  }

// It starts on the first morning, with every tin in its kitchen.
pub fn Traffic.new(take network: Network, take lunches: List<Lunch>) -> Traffic {
  var ledger = Ledger(lunches.size, 1), doorsteps = List<Doorstep>()
  for site in network.places.size..network.site_count() {
    invariant doorsteps.size == site - network.places.size
      and ledger.contents.size == doorsteps.size * 2 + 1
      and ledger.spots.size == lunches.size
    invariant every index, doorstep in doorsteps {
      doorstep.site == network.places.size + index
        and doorstep.delivered == index * 2 + 1
        and doorstep.ready == index * 2 + 2
    }

    (delivered, ready) = (ledger.add_holder(), ledger.add_holder())
    doorsteps.push(Doorstep { site, kind: network.door(site).kind, delivered, ready })
  }

  for tin, lunch in lunches {
    invariant every done in 0..tin {
      index = lunches[done].kitchen.door - network.places.size
      0 <= index < doorsteps.size and ledger.spots[done].holder == doorsteps[index].delivered
    }

    ledger.move(tin, doorsteps[lunch.kitchen.door - network.places.size].delivered)
  }

  yards = Yards(planner.plan(network), edit ledger)
  departures = List.filled(yards.bays.size, Departures {})
  prove every lunch in lunches {
    doorsteps[lunch.kitchen.door - network.places.size].site == lunch.kitchen.door
  }

  Traffic { network, ledger, lids: Lids(lunches), yards, doorsteps, departures }
}

// The places may have moved and the links may have changed, but the sites are the same ones.
pub fn Traffic.change_network(edit self, take network: Network) {
  require network.places.size == @network.places.size and network.doors == @network.doors

  // A change of the map moves no tin to another site, and turns no lid over.
  claim identical(@lids, old @lids)
    and every tin in 0..@ledger.spots.size { @site_of(tin) == old @site_of(tin) }

  // It opens no crate, but for a waiting one whose tins now part where it stands.
  claim every bay in old @yards.bays {
    every crate in bay.crates {
      @ledger.contents[crate] == (old @ledger).contents[crate]
        or @yards.do_part((old @ledger).contents[crate], bay.at, @lids)
    }
  }

  claim every trip in old @trips {
    every crate in trip.crates { @ledger.contents[crate] == (old @ledger).contents[crate] }
  }

  hierarchy = planner.plan(network)
  @network = network
  if hierarchy != @yards.hierarchy { @yards.rebuild(hierarchy, @lids, edit @ledger) }
}

pub spec fn Traffic.site_of(self, tin: Tin) -> Site? { @yards.site_of(tin, @lids, @ledger) }

// Whether a link is a stage of the hierarchy. If not, it's spare.
pub fn Traffic.uses(self, link: Link) -> Bool {
  nodes = @yards.hierarchy.nodes
  nodes[link.from].parent == link.to or nodes[link.to].parent == link.from
}

pub fn Traffic.step(edit self) {
  // A tin stays at its site, or sets off for the next site of its route.
  claim every tin in 0..@ledger.spots.size {
    old @site_of(tin) is some(site)
      and (@site_of(tin) == site or @site_of(tin) == @yards.next_site(site, tin, @lids))
  }

  // Its lid is only turned over once it has been handed in at the door that the lid showed.
  claim @lids.lunches == old @lids.lunches and every tin in 0..@ledger.spots.size {
    @lids.shows_desk[tin] == (old @lids).shows_desk[tin]
      or old @yards.post_of(tin, @ledger) == :indoors
  }

  // A crate that's waiting stays shut. One on a carrier is only opened as it arrives, at its tins'
  // door or where they part.
  claim every bay in old @yards.bays {
    every crate in bay.crates { @ledger.contents[crate] == (old @ledger).contents[crate] }
  }

  claim every trip in old @trips {
    every crate in trip.crates {
      @ledger.contents[crate] == (old @ledger).contents[crate]
        or (trip.end <= @tick
          and (@network.is_door(trip.to)
            or @yards.do_part((old @ledger).contents[crate], trip.to, @lids)))
    }
  }

  claim identical(@yards.hierarchy, old @yards.hierarchy)

  if clock.time_of_day(@tick) == clock.lunches_packed { @score = Score {} }
  for doorstep in @doorsteps {
    invariant @yards.accounts_for(@ledger)
      and @lids.lunches == old @lids.lunches
      and @ledger.spots.size == old @ledger.spots.size
    invariant @yards.are_in_order(@lids, @ledger)
      and are_at_own_doors(@doorsteps, @yards, @lids, @ledger)
    invariant every tin, spot in @ledger.spots {
      @yards.site_of(tin, @lids, @ledger) == old @site_of(tin)
        and if old @yards.post_of(tin, @ledger) == :indoors {
          @yards.post_of(tin, @ledger) is some(:indoors | :heap(_))
        } else {
          spot.holder == (old @ledger).spots[tin].holder
            and @lids.shows_desk[tin] == (old @lids).shows_desk[tin]
        }
    }

    invariant @yards.keeps_shut(old @ledger, @ledger)

    doorstep.step(@tick, @yards, edit @lids, edit @ledger)
  }

  spec lids = @lids
  for index in 0..@departures.size {
    invariant identical(@lids, lids) and identical(@yards.hierarchy, old @yards.hierarchy)
    invariant every tin in 0..@ledger.spots.size {
      old @site_of(tin) is some(site)
        and (@site_of(tin) == site
          or (@yards.bay_of(tin, @ledger) is none
            and @site_of(tin) == @yards.next_site(site, tin, @lids)))
    }

    invariant (old @yards).keeps_shut(old @ledger, @ledger)
      and @tick == old @tick
      and @network.places.size == old @network.places.size
    invariant every crate, post in old @yards.posts {
      if post is :queued(_) { @yards.posts.get(crate) is some(:queued(_) | :bound(_)) }
    }

    invariant @trips.size >= old @trips.size and every k, trip in @trips {
      if k < old @trips.size {
        trip.crates == (old @trips)[k].crates
          and trip.to == (old @trips)[k].to
          and trip.end == (old @trips)[k].end
      } else {
        trip.end > @tick + 1
      }
    }

    @serve_bay(index)
  }

  @tick += 1
  var index = 0
  while index < @trips.size {
    invariant identical(@lids, lids) and identical(@yards.hierarchy, old @yards.hierarchy)
    invariant every trip in @trips {
      trip.end > @tick or any first in old @trips {
        trip.crates == first.crates and trip.to == first.to and trip.end == first.end
      }
    }

    invariant every crate, post in old @yards.posts {
      if post is :queued(_) {
        @yards.posts.get(crate) is some(:queued(_) | :bound(_))
          and @ledger.contents.get(crate) == (old @ledger).contents.get(crate)
      }
    }

    invariant every trip in old @trips {
      every crate in trip.crates {
        (@yards.posts.get(crate) is some(:queued(_) | :bound(_))
            and @ledger.contents.get(crate) == (old @ledger).contents[crate])
          or (@yards.posts.get(crate) == :spare
            and trip.end <= @tick
            and (@network.is_door(trip.to)
              or @yards.do_part((old @ledger).contents[crate], trip.to, @lids)))
      }
    }

    if @trips[index].end <= @tick { @end_trip(index) } else { index += 1 }
  }
}

// Sends a carrier from this bay, if one is due.
fn Traffic.serve_bay(edit self, index: Int) {
  claim identical(@lids, old @lids) and identical(@yards.hierarchy, old @yards.hierarchy)
  claim every tin in 0..@ledger.spots.size {
    (@site_of(tin) == old @site_of(tin)
        and @yards.bay_of(tin, @ledger) == old @yards.bay_of(tin, @ledger))
      or (old @yards.bay_of(tin, @ledger) == index
        and @yards.bay_of(tin, @ledger) is none
        and @site_of(tin) == (old @yards).bays[index].to)
  }

  claim (old @yards).keeps_shut(old @ledger, @ledger)
    and @tick == old @tick
    and @network.places.size == old @network.places.size
  claim every crate, post in old @yards.posts {
    if post is :queued(_) | :bound(_) { @yards.posts.get(crate) is some(:queued(_) | :bound(_)) }
  }

  claim @trips.size >= old @trips.size and every k, trip in @trips {
    if k < old @trips.size { trip == (old @trips)[k] } else { trip.end > @tick + 1 }
  }

  waiting = @yards.bays[index].tin_count(@ledger)
  if waiting == 0 { return }

  from = @yards.bays[index].at
  to = @yards.bays[index].to else return
  proof sends_only_its_own(self, index)
  carrier = @network.carrier(from, to)
  edit departures = @departures[index]
  departures.waited += 1
  is_due = waiting >= carrier.crates * crate_size or departures.waited >= carrier.patience
  if not is_due or @tick - departures.last < carrier.headway { return }

  departures = Departures { last: @tick }
  crates = @yards.load(index, carrier.crates, @lids, edit @ledger)
  end = @tick + loading_ticks + @network.travel_ticks(from, to)
  @trips.push(Trip { from, to, carrier, crates, start: @tick, end })
}

// The tins that wait to go to a door are all that door's own.
proof fn sends_only_its_own(traffic: Traffic, index: Int) {
  require 0 <= index < traffic.yards.bays.size

  spec bay = traffic.yards.bays[index]
  claim every tin in 0..traffic.ledger.spots.size {
    if traffic.yards.bay_of(tin, traffic.ledger) == index
        and bay.to is some(to)
        and traffic.network.is_door(to) {
      traffic.lids.door_shown(tin) == to
    }
  }

  spec hierarchy = traffic.yards.hierarchy
  if bay.to is some(door) and traffic.network.is_door(door) {
    prove every goal in 0..hierarchy.nodes.size {
      if hierarchy.next_site(bay.at, hierarchy.nodes[goal].code) == door { goal == door }
    } by {
      routing.no_wrong_door(hierarchy, bay.at, goal, door)
    }
  }
}

// Unloads a carrier that has arrived.
fn Traffic.end_trip(edit self, index: Int) {
  require 0 <= index < @trips.size
  claim identical(@lids, old @lids) and identical(@yards.hierarchy, old @yards.hierarchy)
  claim every tin in 0..@ledger.spots.size { @site_of(tin) == old @site_of(tin) }
  spec ending = (old @trips)[index]
  claim @tick == old @tick and @network.places.size == old @network.places.size
  claim @trips == (old @trips)[..index] + (old @trips)[index + 1..]
  claim @yards.keeps_shut(old @ledger, @ledger)
  claim every holder, post in old @yards.posts {
    ending.crates.has(holder) or @yards.posts.get(holder) == post
  }

  claim every crate in ending.crates {
    if @network.is_door(ending.to) {
      @yards.posts[crate] == :spare
    } else {
      @yards.has_passed_or_opened(crate, ending.to, @lids, old @ledger)
    }
  }

  trip = @trips.remove(index)
  for done, crate in trip.crates {
    invariant @yards.accounts_for(@ledger)
    invariant every holder: Holder {
      @yards.post_outside(holder)
        == if trip.crates[..done].has(holder) { none } else { (old @yards).post_outside(holder) }
    }

    invariant every tin, was in old @ledger.spots {
      if not trip.crates[..done].has(was.holder) {
        @ledger.spots[tin].holder == was.holder
          and @yards.post_of(tin, @ledger) == old @yards.post_of(tin, @ledger)
      } else if @network.is_door(trip.to) {
        @doorsteps.get(trip.to - @network.places.size)?.delivered == @ledger.spots[tin].holder
      } else {
        @yards.has_sorted(tin, trip.to, @lids, @ledger)
      }
    }

    invariant @yards.keeps_shut(old @ledger, @ledger)
    invariant every holder, post in old @yards.posts {
      trip.crates[..done].has(holder) or @yards.posts.get(holder) == post
    }

    invariant every unloaded in trip.crates[..done] {
      if @network.is_door(trip.to) {
        @yards.posts[unloaded] == :spare
      } else {
        @yards.has_passed_or_opened(unloaded, trip.to, @lids, old @ledger)
      }
    }

    if not @network.is_door(trip.to) {
      is_opened = @yards.sort_crate(trip.to, crate, @lids, edit @ledger)
      if is_opened { @score.opened += 1 } else { @score.passed += 1 }
      continue
    }

    doorstep = @doorsteps[trip.to - @network.places.size]
    if doorstep.kind == :office { @score.add_lunches(@ledger.contents[crate].size, @tick) }
    doorstep.hand_in(crate, @lids, edit @ledger)
    @yards.take_back(crate, @ledger)
  }
}

fn Score.add_lunches(edit self, count: Int, tick: Int) {
  is_on_time = clock.lunches_packed < clock.time_of_day(tick) <= clock.lunchtime
  if is_on_time { @on_time += count } else { @late += count }
}

// How many tins are in each sort of place.
pub data Census { at_home: Int = 0, on_the_way: Int = 0, at_desks: Int = 0, cut_off: Int = 0 }

pub spec fn Census.total(self) -> Int { @at_home + @on_the_way + @at_desks + @cut_off }

// The holders that are drawn and counted: those at the doors, in the bays and on the carriers.
pub spec fn Traffic.holders_in_sight(self) -> [Holder] {
  @doorsteps.flat_map(doorstep => doorstep.holders())
    + @yards.bays.flat_map(bay => bay.holders())
    + @trips.flat_map(trip => trip.crates)
}

pub proof fn every_tin_is_in_sight(traffic: Traffic, tin: Tin) {
  require 0 <= tin < traffic.ledger.spots.size

  spec holder = traffic.ledger.spots[tin].holder
  claim traffic.holders_in_sight().count_of(holder) == 1

  spec post = traffic.yards.posts[holder]
  listed_at_most_once(traffic.doorsteps, doorstep => doorstep.holders(), holder)
  listed_at_most_once(traffic.yards.bays, bay => bay.holders(), holder)
  listed_at_most_once(traffic.trips, trip => trip.crates, holder)
}

proof fn listed_at_most_once<T: Exact>(owners: [T], holders_of: fn(T) -> [Holder], holder: Holder) {
  require every owner in owners { are_distinct(holders_of(owner)) }
  require every later, owner in owners {
    every earlier in 0..later {
      not (holders_of(owner).has(holder) and holders_of(owners[earlier]).has(holder))
    }
  }

  claim owners.flat_map(holders_of).count_of(holder)
    == if any owner in owners { holders_of(owner).has(holder) } { 1 } else { 0 }

  if owners.last() is some(last) {
    listed_at_most_once(owners[..owners.size - 1], holders_of, holder)
    counted_at_most_once(holders_of(last), holder)
  }
}

proof fn counted_at_most_once(holders: [Holder], holder: Holder) {
  require are_distinct(holders)
  claim holders.count_of(holder) == if holders.has(holder) { 1 } else { 0 }

  if holders.size > 0 { counted_at_most_once(holders[..holders.size - 1], holder) }
}

pub fn Traffic.census(self) -> Census {
  claim result.total() == @ledger.spots.size

  prove every tin, spot in @ledger.spots { @holders_in_sight().count_of(spot.holder) == 1 } by {
    every_tin_is_in_sight(self, tin)
  }

  proof ledger.counts_every_tin(@ledger, @holders_in_sight())
  var census = Census {}
  for done, doorstep in @doorsteps {
    invariant census.total() == @ledger.count_in(@doorsteps[..done].flat_map(it => it.holders()))

    count = doorstep.tin_count(@ledger)
    if doorstep.kind == :lane { census.at_home += count } else { census.at_desks += count }
  }

  spec indoors = census.total()
  for done, bay in @yards.bays {
    invariant census.total()
      == indoors + @ledger.count_in(@yards.bays[..done].flat_map(it => it.holders()))

    count = bay.tin_count(@ledger)
    if bay.to is none { census.cut_off += count } else { census.on_the_way += count }
  }

  spec standing = census.total()
  for done, trip in @trips {
    invariant census.total()
      == standing + @ledger.count_in(@trips[..done].flat_map(it => it.crates))

    census.on_the_way += trip.crates.sum(crate => @ledger.contents[crate].size)
  }

  census
}

// A tin that's waiting with nowhere to go `to` is cut off.
pub type Whereabouts =
  | indoors(door: Site)
  | waiting(at: Site, to: Site?)
  | riding(Carrier, to: Site)

pub fn Traffic.whereabouts(self, tin: Tin) -> Whereabouts {
  require 0 <= tin < @ledger.spots.size
  claim never panics
  claim match result {
    :indoors(door) => @site_of(tin) == door and @lids.door_shown(tin) == door
    :waiting(at, to) => @site_of(tin) == at and to == @yards.next_site(at, tin, @lids)
    :riding(_, to) => @site_of(tin) == to
  }

  holder = @ledger.spots[tin].holder
  for trip in @trips {
    if trip.crates.has(holder) { return :riding(trip.carrier, to: trip.to) }
  }

  for bay in @yards.bays {
    if bay.heap == holder or bay.crates.has(holder) { return :waiting(at: bay.at, to: bay.to) }
  }

  doorstep = @doorsteps.first_where(step => step.has(holder))
  :indoors(door: doorstep?.site else panic("a tin is in a holder that nobody has"))
}
