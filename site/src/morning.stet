// What becomes of each lunch between 8:20 and one o'clock.
import ./clock
import ./ledger { Tin }

// A lunch is `due` from when it's packed until it comes, or until one o'clock.
type Fate = missed | due | on_time | late

// `journey_ticks` adds up the journeys of the lunches on time, and `last_arrival` is the time of
// day at which the last of those came.
pub data Tally {
  on_time: Int = 0,
  late: Int = 0,
  missed: Int = 0,
  journey_ticks: Int = 0,
  last_arrival: Int? = none,
}

// The three counts share out this many lunches between them.
pub spec fn Tally.accounts_for(self, lunches: Int) -> Bool {
  @on_time >= 0 and @late >= 0 and @missed >= 0 and @on_time + @late + @missed == lunches
}

// In tenths of a minute, to the nearest.
pub fn Tally.average_journey(self) -> Int? {
  if @on_time == 0 { return none }
  divisor = @on_time * clock.ticks_a_minute
  (@journey_ticks * 20 + divisor) / (divisor * 2)
}

pub type Morning { pub readonly tally: Tally, fates: List<Fate> }
  // Each lunch has one fate, so none is counted twice.
  claim @tally.on_time == @fates.count(fate => fate == :on_time)
  claim @tally.late == @fates.count(fate => fate == :late)
  claim @tally.missed == @fates.count(fate => fate == :missed)

pub spec fn Morning.lunch_count(self) -> Int { @fates.size }

// A lunch is packed for each tin that's at home.
pub fn Morning.new(is_home: [Bool]) -> Morning {
  claim result.lunch_count() == is_home.size

  fates = is_home.map(is_packed => if is_packed { Fate.due } else { Fate.missed })
  Morning { tally: Tally { missed: fates.count(fate => fate == :missed) }, fates }
}

// These tins have come to their desks. `collected_at` has the tick when each of the city's set out.
// A lunch that isn't due has been counted already, as missed or as late.
pub fn Morning.hand_in(edit self, tins: [Tin], collected_at: [Int], tick: Int) {
  claim @lunch_count() == old @lunch_count()

  // A lunch that's been counted as missed or late never comes to be on time.
  claim every tin, was in old @fates {
    @fates[tin] == if was == :due and tins.has(tin) { Fate.on_time } else { was }
  }

  for tin in tins {
    if @fates[tin] != :due { continue }
    @fates[tin] = :on_time
    @tally.on_time += 1
    @tally.journey_ticks += tick - collected_at[tin]
    @tally.last_arrival = clock.time_of_day(tick)
  }
}

pub fn Morning.end(edit self) {
  claim @lunch_count() == old @lunch_count() and @tally.accounts_for(@lunch_count())
  claim every tin, was in old @fates {
    @fates[tin] == if was == :due { Fate.late } else { was }
  }

  @fates = @fates.map(fate => if fate == :due { Fate.late } else { fate })
  @tally.late = @fates.count(fate => fate == :late)
}
