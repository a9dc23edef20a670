// Runs the world as the page does, but with no page.
import shading { Vec2 }
import ./mumbai { District }
import ./plan { Plan }
import ./report { Report }
import ./world { World }

// The city, with the user's map and the monsoon's switch, as the page keeps them.
pub data Visit { world: World, plan: Plan, has_monsoon: Bool }

pub fn Visit.new(has_monsoon: Bool = false) -> Visit {
  Visit { world: World(), plan: mumbai.first_plan, has_monsoon }
}

pub fn Visit.tick(self) -> Int { @world.traffic.tick }

pub fn Visit.frame(edit self, seconds: F32, pace: F32 = 1) {
  @world.adopt(@plan, has_monsoon: @has_monsoon)
  @world.advance(seconds, pace: pace)
}

// The frames get shorter toward the end, so it stops on the very tick, even while the clock hurries
// through the night. At each one, the page could account for every tin.
pub fn Visit.run_until(edit self, end: Int) {
  while @tick() < end {
    @frame(min(0.4, F32(end - @tick()) * 0.0016))
    census = Report(@world).census
    expect census.at_home + census.on_the_way + census.at_desks + census.cut_off == 100_000
    expect @world.followed.at.is_finite()
  }
}

// Pauses until whatever was in midair has come to rest.
pub fn Visit.settle(edit self) { @frame(5, pace: 0) }

// The world takes up the new map at once.
pub fn Visit.edit_plan(edit self, make_change: fn(edit Plan)) {
  make_change(edit @plan)
  @world.adopt(@plan, has_monsoon: @has_monsoon)
}

pub fn Visit.move_place(edit self, place: District, to: Vec2) {
  @edit_plan((edit plan) => plan.places[Int(place)].at = to)
}

pub fn Visit.draw_link(edit self, from: District, to: District) {
  @edit_plan((edit plan) => plan.draw_link(Int(from), Int(to)))
}

pub fn Visit.cut_link(edit self, from: District, to: District) {
  @edit_plan((edit plan) => plan.cut_link(Int(from), Int(to)))
}

pub fn Visit.reset(edit self) {
  @edit_plan((edit plan) => { plan = mumbai.first_plan })
}
