// The city as time passes in it.
import ./city { City }
import ./clock
import ./layout { Layout }
import ./paints
import ./traffic { Traffic }

const ticks_a_second: F32 = 20

// The page opens in mid-morning, when every kind of carrier is on the move.
const opening_time = clock.at(9, 30)

// `part_tick` is how far it is to the next tick, from 0 to 1. `version` goes up whenever a tin may
// have changed holders.
pub type World {
  pub readonly city: City,
  pub readonly traffic: Traffic,
  pub readonly layout: Layout = Layout(),
  pub readonly paints: List<u32>,
  pub readonly version: Int = 0,
  part_tick: F32 = 0,
}

pub fn World.new() -> World {
  built = city.build()
  var traffic = Traffic(built.network, built.lunches)
  while traffic.tick < opening_time { traffic.step() }
  World { city: built, paints: paints.for_sites(traffic.network, traffic.yards.hierarchy), traffic }
}

pub fn World.advance(edit self, seconds: F32) {
  @part_tick += seconds * ticks_a_second
  while @part_tick >= 1 {
    @traffic.step()
    @part_tick -= 1
    @version += 1
  }

  @layout.update(@traffic, @part_tick, seconds)
}

pub fn World.hour(self) -> F32 {
  (F32(clock.time_of_day(@traffic.tick)) + @part_tick) / F32(clock.ticks_an_hour)
}
