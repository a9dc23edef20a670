// What happens at the doors: when tins are put out, collected and handed in.
import ./clock
import ./ledger { Holder, Ledger }
import ./lids { Lids }
import ./network { DoorKind }
import ./sorting { Site }
import ./yards { Crate, Yards, crate_size }

// It takes this long to collect all of a door's tins, a crate at a time.
const collection_ticks = 100 * clock.ticks_a_minute

// The tins of both holders stand at their own seats. Those that are `ready` can be collected.
pub data Doorstep { site: Site, kind: DoorKind, delivered: Holder, ready: Holder }

pub spec fn Doorstep.holders(self) -> [Holder] { [@delivered, @ready] }

pub fn Doorstep.tin_count(self, ledger: Ledger) -> Int {
  claim result == ledger.count_in(@holders())

  ledger.contents[@delivered].size + ledger.contents[@ready].size
}

pub fn Doorstep.has(self, holder: Holder) -> Bool { holder == @delivered or holder == @ready }

// Every tin that's indoors is at the door that its lid shows.
pub spec fn are_at_own_doors(
  doorsteps: [Doorstep],
  yards: Yards,
  lids: Lids,
  ledger: Ledger,
) -> Bool {
  every tin, spot in ledger.spots {
    if yards.post_of(tin, ledger) == :indoors {
      any doorstep in doorsteps {
        doorstep.has(spot.holder) and lids.door_shown(tin) == doorstep.site
      }
    }
  }
}

// Here a crate's tins all part, each to its own seat.
pub fn Doorstep.hand_in(self, crate: Crate, lids: Lids, edit ledger: Ledger) {
  proved require every tin, spot in ledger.spots {
    if spot.holder == crate { lids.door_shown(tin) == @site }
  }

  claim ledger.spots.size == old ledger.spots.size
    and ledger.contents.size == old ledger.contents.size
  claim every tin, was in old ledger.spots {
    ledger.spots[tin].holder == if was.holder == crate { @delivered } else { was.holder }
  }

  claim every other, tins in old ledger.contents {
    other == crate or other == @delivered or ledger.contents[other] == tins
  }

  while ledger.contents[crate].last() is some(tin) {
    invariant every other, was in old ledger.spots {
      ledger.spots[other].holder == was.holder
        or (was.holder == crate and ledger.spots[other].holder == @delivered)
    }

    if lids.goal(tin).door != @site { panic("a tin has come to the wrong door") }
    ledger.move(tin, @delivered)
  }
}

// Only this door's tins have moved. Those that have left it were turned over and sorted.
pub spec fn Doorstep.only_sends_out(
  self,
  yards: Yards,
  lids_before: Lids,
  before: Ledger,
  lids: Lids,
  ledger: Ledger,
) -> Bool {
  yards.accounts_for(ledger)
    and yards.keeps_shut(before, ledger)
    and lids.lunches == lids_before.lunches
    and ledger.spots.size == before.spots.size
    and every tin, was in before.spots {
      if lids.shows_desk.get(tin) == lids_before.shows_desk.get(tin) {
        ledger.spots[tin].holder == was.holder
          or (@has(was.holder) and @has(ledger.spots[tin].holder))
      } else {
        @has(was.holder)
          and yards.post_of(tin, ledger) is some(:heap(_))
          and yards.has_sorted(tin, @site, lids, ledger)
      }
    }
}

pub fn Doorstep.step(self, tick: Int, yards: Yards, edit lids: Lids, edit ledger: Ledger) {
  proved require yards.accounts_for(ledger)
  proved require yards.posts.get(@delivered) == :indoors and yards.posts.get(@ready) == :indoors
  claim @only_sends_out(yards, old lids, old ledger, lids, ledger)

  time = clock.time_of_day(tick)
  is_visited = @is_visited(tick)
  if is_visited { @collect(tick, yards, edit lids, edit ledger) }

  // A lunch that comes late is collected at the visit after next, so there's time to eat it.
  puts_out = match @kind {
    :lane => time == clock.lunches_packed
    :office => is_visited and not (clock.lunches_packed <= time < clock.lunch_over)
  }

  if not puts_out { return }

  // They're lined up by seat, so a crate takes one or two rooms, whatever order the tins came in.
  for tin in ledger.contents[@delivered].sorted_by(tin => lids.goal(tin).seat) {
    invariant @only_sends_out(yards, old lids, old ledger, lids, ledger)

    ledger.move(tin, @ready)
  }
}

// The doors' visits are staggered, so that the bicycles don't all set off together.
fn Doorstep.is_visited(self, tick: Int) -> Bool {
  (tick + @site * 37) % (collection_ticks / @kind.seats.ceil_div(crate_size)) == 0
}

fn Doorstep.collect(self, tick: Int, yards: Yards, edit lids: Lids, edit ledger: Ledger) {
  proved require yards.accounts_for(ledger) and yards.posts.get(@ready) == :indoors
  claim @only_sends_out(yards, old lids, old ledger, lids, ledger)

  for _ in 0..crate_size {
    tin = ledger.contents[@ready].last() else return
    lids.turn_over(tin, tick)
    yards.sort_tin(@site, tin, lids, edit ledger)
  }
}
