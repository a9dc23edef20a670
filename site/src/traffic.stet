// The whole delivery, a tick at a time: bicycles, handcarts and trains between the yards and doors.
import ./clock
import ./doorsteps { Doorstep, are_at_own_doors }
import ./ledger { Holder, Ledger, Tin }
import ./lids { Lids, Lunch }
import ./morning { Morning }
import ./network { Carrier, Link, Network }
import ./tree_builder
import ./routing
import ./sorting { Site }
import ./yards { Crate, Yards, are_distinct, crate_size }

part traffic/carrying, traffic/counting

// A carrier stands at the platform for this long, while it's loaded.
pub const loading_ticks = 7

// A carrier that has set off always finishes its trip, even if its link is cut behind it.
pub data Trip { from: Site, to: Site, carrier: Carrier, crates: List<Crate>, start: Int, end: Int }

// When a bay last sent a carrier, and for how many ticks it has had something to send.
data Departures { last: Int = 0, waited: Int = 0 }

// The crates that have come to a sorting place since the lunches were packed.
pub data Score { opened: Int = 0, passed: Int = 0 }

// `morning` is the one that last began.
pub type Traffic {
  pub readonly network: Network,
  pub readonly ledger: Ledger,
  pub readonly lids: Lids,
  pub readonly yards: Yards,
  pub readonly doorsteps: List<Doorstep>,
  pub readonly trips: List<Trip> = [],
  pub readonly tick: Int = clock.lunches_packed,
  pub readonly score: Score = Score {},
  pub readonly morning: Morning,
  departures: List<Departures>,
}
  // No tin is in a spare crate. One that's waiting is in the bay for its next stage, and one that's
  // indoors is at its own door.
  claim @yards.accounts_for(@ledger)
  claim @yards.are_in_order(@lids, @ledger)
  claim are_at_own_doors(@doorsteps, @yards, @lids, @ledger)
  // No tin is carried to a door but its own.
  claim every tin in 0..@ledger.spots.size {
    if @yards.post_of(tin, @ledger) is some(:bound(to)) and @network.is_door(to) {
      @lids.door_shown(tin) == to
    }
  }
  // The parts are all of the same city.
  claim @yards.hierarchy.nodes.size == @network.site_count()
    and tree_builder.hangs_from_places(@yards.hierarchy, @network)
  claim @lids.lunches.size == @ledger.spots.size and @doorsteps.size == @network.doors.size
  claim @morning.lunch_count() == @ledger.spots.size
  // A crate that has left its bay is on just one carrier, which is going where the crate is bound.
  claim every trip in @trips {
    every crate in trip.crates { @yards.post_outside(crate) == :bound(trip.to) }
  }
  claim every holder: Holder {
    if @yards.post_outside(holder) is some(:bound(_)) {
      any trip in @trips { trip.crates.has(holder) }
    }
  }
  claim every trip in @trips { are_distinct(trip.crates) }
  claim every later, trip in @trips {
    every earlier in 0..later {
      every crate in trip.crates { not @trips[earlier].crates.has(crate) }
    }
  }
  // Each door has two holders of its own.
  claim every index, doorstep in @doorsteps {
    doorstep.site == @network.places.size + index
      and doorstep.delivered == index * 2 + 1
      and doorstep.ready == index * 2 + 2
  }
  claim every doorstep in @doorsteps {
    @yards.post_outside(doorstep.delivered) == :indoors
      and @yards.post_outside(doorstep.ready) == :indoors
  }

// It starts on the first morning, with every tin in its kitchen.
pub fn Traffic.new(take network: Network, take lunches: List<Lunch>) -> Traffic {
  claim result.lids.lunches == old lunches

  var ledger = Ledger(lunches.size, 1), doorsteps = List<Doorstep>()
  for site in network.places.size..network.site_count() {
    invariant doorsteps.size == site - network.places.size
      and ledger.contents.size == doorsteps.size * 2 + 1
      and ledger.spots.size == lunches.size
    invariant every index, doorstep in doorsteps {
      doorstep.site == network.places.size + index
        and doorstep.delivered == index * 2 + 1
        and doorstep.ready == index * 2 + 2
    }

    (delivered, ready) = (ledger.add_holder(), ledger.add_holder())
    doorsteps.push(Doorstep { site, kind: network.door(site).kind, delivered, ready })
  }

  for tin, lunch in lunches {
    invariant every done in 0..tin {
      index = lunches[done].kitchen.door - network.places.size
      0 <= index < doorsteps.size and ledger.spots[done].holder == doorsteps[index].delivered
    }

    ledger.move(tin, doorsteps[lunch.kitchen.door - network.places.size].delivered)
  }

  yards = Yards(tree_builder.hierarchy_for(network), edit ledger)
  departures = List.filled(yards.bays.size, Departures {})

  // So each tin starts at its own door.
  prove every lunch in lunches {
    doorsteps[lunch.kitchen.door - network.places.size].site == lunch.kitchen.door
  }

  morning = Morning(List.filled(lunches.size, true))
  Traffic { network, ledger, lids: Lids(lunches), yards, doorsteps, morning, departures }
}

// The places may have moved and the links may have changed, but the sites are the same ones.
pub fn Traffic.change_network(edit self, take network: Network) {
  require network.places.size == @network.places.size and network.doors == @network.doors

  // A change of the map moves no tin to another site, and turns no lid over.
  claim identical(@lids, old @lids)
    and every tin in 0..@ledger.spots.size { @site_of(tin) == old @site_of(tin) }

  // It opens no crate, but for a waiting one whose tins now part where it stands.
  claim every bay in old @yards.bays {
    every crate in bay.crates {
      @ledger.contents[crate] == (old @ledger).contents[crate]
        or @yards.do_part((old @ledger).contents[crate], bay.at, @lids)
    }
  }

  claim every trip in old @trips {
    every crate in trip.crates { @ledger.contents[crate] == (old @ledger).contents[crate] }
  }

  hierarchy = tree_builder.hierarchy_for(network)
  @network = network
  if hierarchy != @yards.hierarchy { @yards.rebuild(hierarchy, @lids, edit @ledger) }
}

// The site that a tin is at, or is being carried to.
pub spec fn Traffic.site_of(self, tin: Tin) -> Site? { @yards.site_of(tin, @lids, @ledger) }

// Whether a link is a stage of the hierarchy. If not, it's spare.
pub fn Traffic.uses(self, link: Link) -> Bool {
  nodes = @yards.hierarchy.nodes
  nodes[link.from].parent == link.to or nodes[link.to].parent == link.from
}

// This counts the marks that sorters read on a lid, which leaves out the seat's number.
pub fn Traffic.longest_code(self) -> Int {
  @yards.hierarchy.nodes[@network.places.size..].map(door => door.code.size).max() else 0
}

pub fn Traffic.step(edit self) {
  // A tin stays at its site, or sets off for the next site of its route.
  claim every tin in 0..@ledger.spots.size {
    old @site_of(tin) is some(site)
      and (@site_of(tin) == site or @site_of(tin) == @yards.next_site(site, tin, @lids))
  }

  // Its lid is only turned over once it has been handed in at the door that the lid showed.
  claim @lids.lunches == old @lids.lunches and every tin in 0..@ledger.spots.size {
    @lids.shows_desk[tin] == (old @lids).shows_desk[tin]
      or old @yards.post_of(tin, @ledger) == :indoors
  }

  // A crate that's waiting stays shut. One on a carrier is only opened as it arrives, at its tins'
  // door or where they part.
  claim every bay in old @yards.bays {
    every crate in bay.crates { @ledger.contents[crate] == (old @ledger).contents[crate] }
  }

  claim every trip in old @trips {
    every crate in trip.crates {
      @ledger.contents[crate] == (old @ledger).contents[crate]
        or (trip.end <= @tick
          and (@network.is_door(trip.to)
            or @yards.do_part((old @ledger).contents[crate], trip.to, @lids)))
    }
  }

  claim identical(@yards.hierarchy, old @yards.hierarchy)

  // At one o'clock, every lunch is on time, late or missed.
  claim if clock.time_of_day(@tick) == clock.lunchtime {
    @morning.tally.accounts_for(@lids.lunches.size)
  }

  @visit_doors()
  @send_carriers()
  @tick += 1
  @end_trips()

  // A tin that comes on the stroke of 8:20, or of one o'clock, is in time.
  time = clock.time_of_day(@tick)
  if time == clock.lunchtime { @morning.end() }
  if time == clock.lunches_packed {
    @score = Score {}
    @morning = Morning(@which_are_home())

    // With every tin home, the bays forget yesterday, so the morning depends on the map alone. A
    // bay that a change of the map emptied would otherwise send its first carrier early.
    if @morning.tally.missed == 0 { @departures.fill(Departures {}) }
  }
}

// For each tin, whether it's in its kitchen, to be put out with a fresh lunch.
fn Traffic.which_are_home(self) -> List<Bool> {
  kitchens = Set.of(@doorsteps.filter(door => door.kind == :lane).map(door => door.delivered))
  @ledger.spots.map(spot => kitchens.has(spot.holder))
}

fn Traffic.visit_doors(edit self) {
  claim identical(@yards, old @yards)
    and identical(@trips, old @trips)
    and @tick == old @tick
    and @network.places.size == old @network.places.size
  claim @lids.lunches == old @lids.lunches and @yards.keeps_shut(old @ledger, @ledger)
  claim every tin in 0..@ledger.spots.size {
    @site_of(tin) == old @site_of(tin)
      and (@lids.shows_desk[tin] == (old @lids).shows_desk[tin]
        or old @yards.post_of(tin, @ledger) == :indoors)
  }

  for doorstep in @doorsteps {
    invariant @yards.are_in_order(@lids, @ledger)
      and are_at_own_doors(@doorsteps, @yards, @lids, @ledger)
    invariant every tin, spot in @ledger.spots {
      @yards.site_of(tin, @lids, @ledger) == old @site_of(tin)
        and if old @yards.post_of(tin, @ledger) == :indoors {
          @yards.post_of(tin, @ledger) is some(:indoors | :heap(_))
        } else {
          spot.holder == (old @ledger).spots[tin].holder
            and @lids.shows_desk[tin] == (old @lids).shows_desk[tin]
        }
    }

    doorstep.step(@tick, @yards, edit @lids, edit @ledger)
  }
}
