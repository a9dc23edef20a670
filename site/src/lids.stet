// Whose lunch each tin holds, and which side of its lid is up.
import ./hierarchy { Hierarchy }
import ./ledger { Tin }
import ./sorting { Mark, Site }

// `seat` numbers the kitchens in a lane, or the desks in an office.
pub data Address { door: Site, seat: Int }

pub data Lunch { kitchen: Address, desk: Address }

// One side of a lid has the marks for the desk, and the other has those for the kitchen. It's
// turned over as the tin is collected, and `turned_at` has the tick when that last happened.
pub type Lids {
  pub readonly lunches: List<Lunch>,
  pub readonly shows_desk: List<Bool>,
  pub readonly turned_at: List<Int>,
}
  claim @shows_desk.size == @lunches.size

// Every tin starts at home, as if it had just come back.
pub fn Lids.new(take lunches: List<Lunch>) -> Lids {
  claim result.lunches == old lunches
    and every tin, lunch in result.lunches { result.door_shown(tin) == lunch.kitchen.door }

  Lids {
    shows_desk: List.filled(lunches.size, false),
    turned_at: List.filled(lunches.size, 0),
    lunches,
  }
}

pub fn Lids.turn_over(edit self, tin: Tin, tick: Int) {
  @shows_desk[tin] = not @shows_desk[tin]
  @turned_at[tin] = tick
}

pub fn Lids.goal(self, tin: Tin) -> read Address {
  if @shows_desk[tin] { @lunches[tin].desk } else { @lunches[tin].kitchen }
}

// All the lids that are bound for one door share its code, so a new hierarchy repaints them at
// once.
pub fn Lids.marks(self, tin: Tin, hierarchy: Hierarchy) -> [Mark] {
  hierarchy.nodes[@goal(tin).door].code
}

// The door that a tin is bound for, as the claims know it.
pub spec fn Lids.door_shown(self, tin: Tin) -> Site? {
  lunch = try @lunches.get(tin)
  if @shows_desk[tin] { lunch.desk.door } else { lunch.kitchen.door }
}
