import ./lids { Address, Lunch }

// Site 0 is the hub, and 1, 2 and 3 are places below it. Door 4 hangs from 2, and door 5 from 3.
const star: List<(Site, Site)> = [(1, 0), (2, 0), (3, 0), (4, 2), (5, 3)]

fn hierarchy_with(stages: [(Site, Site)]) -> Hierarchy {
  var hierarchy = Hierarchy(6)
  for (site, parent) in stages { hierarchy.attach(site, parent) }
  hierarchy
}

data Bench { yards: Yards, ledger: Ledger, lids: Lids }

// The tins are bound for these doors, and have just been sorted at site 1. Their seats and the
// backs of their lids are in other orders, which a sorter mustn't go by.
fn Bench.new(doors: [Site], stages: [(Site, Site)] = star) -> Bench {
  var ledger = Ledger(doors.size, 1)
  yards = Yards(hierarchy_with(stages), edit ledger)
  lids = Lids(List.filled_by(doors.size, tin => Lunch {
    kitchen: Address { door: doors[tin], seat: doors.size - tin },
    desk: Address { door: 4 + tin % 2, seat: tin % 7 },
  }))

  for tin in 0..doors.size { yards.sort_tin(1, tin, lids, edit ledger) }
  Bench { yards, ledger, lids }
}

fn Bench.load(edit self, most: Size) -> List<Crate> {
  @yards.load(bay_index(1, :up), most, @lids, edit @ledger)
}

fn Bench.waiting(self, site: Site, way: Way) -> Int {
  @yards.bays[bay_index(site, way)].tin_count(@ledger)
}

test "tins that share their next stages are packed together, and pass the hub unopened" {
  var bench = Bench(List.filled_by(100, tin => 4 + tin % 2))
  crates = bench.load(8)
  expect crates.size == 2
  for crate in crates {
    expect not bench.yards.sort_crate(0, crate, bench.lids, edit bench.ledger)
  }

  expect bench.yards.bays[bay_index(0, :down(2))].crates == [crates[0]]
  expect bench.yards.bays[bay_index(0, :down(3))].crates == [crates[1]]
}

test "a crate is opened where its tins part" {
  var bench = Bench([4, 5, 4])
  crate = bench.load(8)[0]
  expect bench.yards.sort_crate(0, crate, bench.lids, edit bench.ledger)
  expect bench.ledger.contents[crate].is_empty()
  expect (bench.waiting(0, :down(2)), bench.waiting(0, :down(3))) == (2, 1)
}

test "what doesn't fit on a carrier waits for the next" {
  var bench = Bench(List.filled(120, 4))
  expect bench.load(1).size == 1
  expect bench.waiting(1, :up) == 70
  expect bench.load(8).map(crate => bench.ledger.contents[crate].size) == [50, 20]
}

test "a new hierarchy sorts what's waiting again, where it stands" {
  var bench = Bench([4, 5, 4])
  bench.yards.rebuild(hierarchy_with([(2, 1), (4, 2), (5, 3)]), bench.lids, edit bench.ledger)
  expect (bench.waiting(1, :down(2)), bench.waiting(1, :up)) == (2, 1)
  expect bench.yards.bays[bay_index(1, :up)].to is none
}

test "a new hierarchy opens a waiting crate only if its tins now part there" {
  // One crate leaves. Of those that wait, the first is all for door 4, and the second is mixed.
  var bench = Bench(List.filled(120, 4) + List.filled(80, 5))
  _ = bench.load(1)
  [plain, mixed, last] = copy bench.yards.bays[bay_index(1, :up)].crates else panic("three wait")
  before = copy bench.ledger.contents

  // Site 1 gets other marks, but everything still goes up from there.
  deeper = hierarchy_with([(3, 0), (2, 0), (1, 3), (4, 2), (5, 3)])
  bench.yards.rebuild(deeper, bench.lids, edit bench.ledger)
  expect bench.yards.bays[bay_index(1, :up)].crates == [plain, mixed, last]
  expect bench.ledger.contents == before

  // Now door 4 is below site 1, and door 5 isn't.
  forked = hierarchy_with([(1, 0), (2, 1), (3, 0), (4, 2), (5, 3)])
  bench.yards.rebuild(forked, bench.lids, edit bench.ledger)
  expect bench.yards.bays[bay_index(1, :down(2))].crates == [plain]
  expect bench.yards.bays[bay_index(1, :up)].crates == [last]
  expect [plain, last].all(crate => bench.ledger.contents[crate] == before[crate])
  expect bench.ledger.contents[mixed].is_empty()
  expect (bench.waiting(1, :down(2)), bench.waiting(1, :up)) == (70, 80)
}

// The tins of each crate that leaves site 1, if its heap is bound for these doors.
fn packing(doors: [Site], stages: [(Site, Site)]) -> List<List<Tin>> {
  var bench = Bench(doors, stages: stages)
  bench.load(8).map(crate => copy bench.ledger.contents[crate])
}

// Site 1 reads the second mark. That's 0 for door 4 and 1 for door 3, which both hang from 2. Door
// 5 hangs from the hub, so its code has no second mark.
const crossed: List<(Site, Site)> = [(1, 0), (2, 0), (4, 2), (3, 2), (5, 0)]

test "a heap is packed in the order of the one mark, which needn't be the order of the doors" {
  expect packing([3, 4, 5, 3, 4, 5], crossed) == [[2, 5, 1, 4, 0, 3]]
}

// Doors 4 and 5 both hang from 3, so their codes differ only in a third mark.
const neighbors: List<(Site, Site)> = [(1, 0), (2, 0), (3, 2), (4, 3), (5, 3)]

type Neighbor = Int where 4 <= it <= 5

test "a sorter packs the same crates, whatever the lids say beyond his one mark" (
  pattern: List<Neighbor>,
) {
  choices = pattern.map(door => Int(door)) + [5, 4]
  doors = List.filled_by(120, tin => choices[tin % choices.size])
  expect packing(doors, neighbors) == packing(List.filled(120, 4), neighbors)
}
