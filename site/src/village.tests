// A city that's small enough to follow every tin by hand.
import shading { vec2 }
import ./lids { Address, Lunch }
import ./network { Door, DoorKind, Link, Place }
import ./plan { Plan }
import ./traffic { Traffic }

pub const tin_count = 240

// Five places in a row.
pub fn first_plan() -> Plan {
  xs: List<F32> = [0, 100, 300, 500, 600]
  Plan {
    places: xs.map(x => Place { name: "P{x}", at: vec2(x, 0) }),
    links: List.filled_by(4, from => Link { from, to: from + 1 }),
  }
}

// There's a door beside each place but the middle one. Sites 5 and 6 are lanes, and 7 and 8 are
// offices. Each lane sends half of its tins to each office.
pub fn traffic() -> Traffic {
  doors = [door(0, :lane), door(100, :lane), door(500, :office), door(600, :office)].list()
  lunches = List.filled_by(tin_count, tin => Lunch {
    kitchen: Address { door: 5 + tin / 120, seat: tin % 120 },
    desk: Address { door: 7 + tin % 2, seat: tin / 2 },
  })

  Traffic(first_plan().with_doors(doors), lunches)
}

fn door(x: F32, kind: DoorKind) -> Door { Door { at: vec2(x, 30), facing: vec2(1, 0), kind } }

pub type SomePlace = Int where 0 <= it < 5
pub type Meddling = draw(SomePlace, SomePlace) | cut(SomePlace, SomePlace) | move(SomePlace, u8, u8)

pub fn Meddling.apply(self, edit plan: Plan) {
  match self {
    :draw(from, to) => plan.draw_link(from, to)
    :cut(from, to) => plan.cut_link(from, to)
    :move(place, x, y) => plan.places[place].at = vec2(F32(x) * 3, F32(y))
  }
}

// Changes the map under a traffic, whether the village's or the city's.
pub fn change_map(edit running: Traffic, make_change: fn(edit Plan)) {
  var plan = Plan { places: running.network.places, links: running.network.links }
  make_change(edit plan)
  running.change_network(plan.with_doors(running.network.doors))
}
