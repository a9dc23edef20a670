// The city as time passes in it.
import ./city { City }
import ./clock
import ./traffic { Traffic }

const ticks_a_second: F32 = 20

// The page opens in mid-morning, when every kind of carrier is on the move.
const opening_time = clock.at(10, 0)

// `part_tick` is how far it is to the next tick, from 0 to 1.
pub type World { pub readonly city: City, pub readonly traffic: Traffic, part_tick: F32 = 0 }

pub fn World.new() -> World {
  built = city.build()
  var traffic = Traffic(built.network, built.lunches)
  while traffic.tick < opening_time { traffic.step() }
  World { city: built, traffic }
}

pub fn World.advance(edit self, seconds: F32) {
  @part_tick += seconds * ticks_a_second
  while @part_tick >= 1 {
    @traffic.step()
    @part_tick -= 1
  }
}

// The ticks that have passed since this one, with a fraction so that motion is smooth.
pub fn World.ticks_since(self, tick: Int) -> F32 { F32(@traffic.tick - tick) + @part_tick }

pub fn World.hour(self) -> F32 {
  (F32(clock.time_of_day(@traffic.tick)) + @part_tick) / F32(clock.ticks_an_hour)
}
