// What happens at the doors: when tins are put out, collected and handed in.
import ./clock
import ./ledger { Holder, Ledger }
import ./lids { Lids }
import ./network { DoorKind }
import ./sorting { Site }
import ./yards { Crate, Yards, crate_size }

// It takes this long to collect all of a door's tins, a crate at a time.
const collection_ticks = 100 * clock.ticks_a_minute

// The tins of both holders stand at their own seats. Those that are `ready` can be collected.
pub data Doorstep { site: Site, kind: DoorKind, delivered: Holder, ready: Holder }

pub fn Doorstep.tin_count(self, ledger: Ledger) -> Int {
  ledger.contents[@delivered].size + ledger.contents[@ready].size
}

pub fn Doorstep.has(self, holder: Holder) -> Bool { holder == @delivered or holder == @ready }

// Here a crate's tins all part, each to its own seat.
pub fn Doorstep.hand_in(self, crate: Crate, lids: Lids, edit ledger: Ledger) {
  claim ledger.spots.size == old ledger.spots.size
    and ledger.contents.size == old ledger.contents.size
  claim every tin, was in old ledger.spots {
    ledger.spots[tin].holder == if was.holder == crate { @delivered } else { was.holder }
  }

  while ledger.contents[crate].last() is some(tin) {
    invariant ledger.spots.size == old ledger.spots.size
      and ledger.contents.size == old ledger.contents.size
    invariant every other, was in old ledger.spots {
      ledger.spots[other].holder == was.holder
        or (was.holder == crate and ledger.spots[other].holder == @delivered)
    }

    if lids.goal(tin).door != @site { panic("a tin has come to the wrong door") }
    ledger.move(tin, @delivered)
  }
}

pub fn Doorstep.step(self, tick: Int, yards: Yards, edit lids: Lids, edit ledger: Ledger) {
  proved require yards.accounts_for(ledger) and yards.posts.get(@ready) == :indoors
  claim yards.accounts_for(ledger)

  time = clock.time_of_day(tick)
  is_visited = @is_visited(tick)
  if is_visited { @collect(yards, edit lids, edit ledger) }

  // A lunch that comes late is collected at the visit after next, so there's time to eat it.
  puts_out = match @kind {
    :lane => time == clock.lunches_packed
    :office => is_visited and not (clock.lunches_packed <= time < clock.lunch_over)
  }

  if not puts_out { return }

  // They're lined up by seat, so a crate takes one or two rooms, whatever order the tins came in.
  for tin in ledger.contents[@delivered].sorted_by(tin => lids.goal(tin).seat) {
    invariant yards.accounts_for(ledger)

    ledger.move(tin, @ready)
  }
}

// The doors' visits are staggered, so that the bicycles don't all set off together.
fn Doorstep.is_visited(self, tick: Int) -> Bool {
  (tick + @site * 37) % (collection_ticks / @kind.seats.ceil_div(crate_size)) == 0
}

fn Doorstep.collect(self, yards: Yards, edit lids: Lids, edit ledger: Ledger) {
  proved require yards.accounts_for(ledger)
  claim yards.accounts_for(ledger)

  for _ in 0..crate_size {
    invariant yards.accounts_for(ledger)

    tin = ledger.contents[@ready].last() else return
    lids.turn_over(tin)
    yards.sort_tin(@site, tin, lids, edit ledger)
  }
}
