// Where every tin is. A holder is anything that tins can be in: a crate, a heap or a building.
// Other modules can only move a tin from one holder to another, so none is ever lost or doubled.

pub type Tin = Int
pub type Holder = Int

// `slot` is a tin's position among its holder's contents.
pub data Spot { holder: Holder, slot: Int }

pub type Ledger { pub readonly spots: List<Spot>, pub readonly contents: List<List<Tin>> }
  // Every tin is somewhere.
  claim every tin, spot in @spots {
    0 <= spot.holder < @contents.size and @contents[spot.holder].get(spot.slot) == tin
  }
  // No tin is in two places, and the holders have nothing else in them.
  claim every holder, tins in @contents {
    every slot, tin in tins { @spots.get(tin) == Spot { holder, slot } }
  }
  // So a holder's size is the number of tins that are there.
  claim every holder, tins in @contents { tins.size == @spots.count(spot => spot.holder == holder) }

// All the tins start out in holder 0.
pub fn Ledger.new(tin_count: Size, holder_count: Size) -> Ledger {
  require holder_count > 0
  claim result.spots.size == tin_count and result.contents.size == holder_count

  var contents = List.filled(holder_count, List<Tin>())
  contents[0] = List.filled_by(tin_count, tin => Tin(tin))
  Ledger { spots: List.filled_by(tin_count, slot => Spot { holder: 0, slot }), contents }
}

pub fn Ledger.add_holder(edit self) -> Holder {
  claim @spots == old @spots and @contents[result].is_empty()
  claim result == old @contents.size and @contents == old @contents + [[]]

  @contents.push([])
  @contents.size - 1
}

// The last tin of the old holder fills the gap.
pub fn Ledger.move(edit self, tin: Tin, holder: Holder) {
  require 0 <= tin < @spots.size and 0 <= holder < @contents.size
  claim @spots.size == old @spots.size and @spots[tin].holder == holder
  claim every other in 0..@spots.size {
    other == tin or @spots[other].holder == (old @spots)[other].holder
  }

  claim @contents.size == old @contents.size
  claim (old @spots)[tin].holder == holder or @contents[holder] == (old @contents)[holder] + [tin]
  claim every other in 0..@contents.size {
    other == holder
      or other == (old @spots)[tin].holder
      or @contents[other] == (old @contents)[other]
  }

  gap = @spots[tin]
  if gap.holder == holder { return }

  last = @contents[gap.holder].pop() else panic("the tin is in there")
  if last != tin {
    @contents[gap.holder][gap.slot] = last
    @spots[last] = gap
  }

  @spots[tin] = Spot { holder, slot: @contents[holder].size }
  @contents[holder].push(tin)
}

pub spec fn Ledger.count_in(self, holders: [Holder]) -> Int {
  holders.sum(holder => @contents.get(holder)?.size else 0)
}

// Counting the contents of some holders counts every tin, if each tin's holder is among them once.
pub proof fn counts_every_tin(ledger: Ledger, holders: [Holder]) {
  require every spot in ledger.spots { holders.count_of(spot.holder) == 1 }
  claim ledger.count_in(holders) == ledger.spots.size

  counts_spots(ledger.spots, holders)
}

proof fn counts_spots(spots: [Spot], holders: [Holder]) {
  claim holders.sum(holder => spots.count(spot => spot.holder == holder))
    == spots.sum(spot => holders.count_of(spot.holder))

  if holders.size > 0 { counts_spots(spots, holders[..holders.size - 1]) }
}
