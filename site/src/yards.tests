import ./lids { Address, Lunch }

// Site 0 is the hub, and 1, 2 and 3 are places below it. Door 4 hangs from 2, and door 5 from 3.
fn hierarchy_with(stages: [(Site, Site)] = [(1, 0), (2, 0), (3, 0), (4, 2), (5, 3)]) -> Hierarchy {
  var hierarchy = Hierarchy(6)
  for (site, parent) in stages { hierarchy.attach(site, parent) }
  hierarchy
}

data Bench { yards: Yards, ledger: Ledger, lids: Lids }

// The tins are bound for these doors, and have just been sorted at site 1.
fn Bench.new(doors: [Site]) -> Bench {
  var ledger = Ledger(doors.size, 1)
  yards = Yards(hierarchy_with(), edit ledger)
  lids = Lids(doors.map(door => Lunch {
    kitchen: Address { door, seat: 0 },
    desk: Address { door, seat: 0 },
  }))

  for tin in 0..doors.size { yards.sort_tin(1, tin, lids, edit ledger) }
  Bench { yards, ledger, lids }
}

fn Bench.load(edit self, most: Size) -> List<Crate> {
  @yards.load(bay_index(1, :up), most, @lids, edit @ledger)
}

fn Bench.waiting(self, site: Site, way: Way) -> Int {
  @yards.bays[bay_index(site, way)].tin_count(@ledger)
}

test "tins that share their next stages are packed together, and pass the hub unopened" {
  var bench = Bench(List.filled_by(100, tin => 4 + tin % 2))
  crates = bench.load(8)
  expect crates.size == 2
  for crate in crates {
    expect not bench.yards.sort_crate(0, crate, bench.lids, edit bench.ledger)
  }

  expect bench.yards.bays[bay_index(0, :down(2))].crates == [crates[0]]
  expect bench.yards.bays[bay_index(0, :down(3))].crates == [crates[1]]
}

test "a crate is opened where its tins part" {
  var bench = Bench([4, 5, 4])
  crate = bench.load(8)[0]
  expect bench.yards.sort_crate(0, crate, bench.lids, edit bench.ledger)
  expect bench.ledger.contents[crate].is_empty()
  expect (bench.waiting(0, :down(2)), bench.waiting(0, :down(3))) == (2, 1)
}

test "what doesn't fit on a carrier waits for the next" {
  var bench = Bench(List.filled(120, 4))
  expect bench.load(1).size == 1
  expect bench.waiting(1, :up) == 70
  expect bench.load(8).map(crate => bench.ledger.contents[crate].size) == [50, 20]
}

test "a new hierarchy sorts what's waiting again, where it stands" {
  var bench = Bench([4, 5, 4])
  bench.yards.rebuild(hierarchy_with([(2, 1), (4, 2), (5, 3)]), bench.lids, edit bench.ledger)
  expect (bench.waiting(1, :down(2)), bench.waiting(1, :up)) == (2, 1)
  expect bench.yards.bays[bay_index(1, :up)].to is none
}

test "a new hierarchy opens a waiting crate only if its tins now part there" {
  // One crate leaves. Of those that wait, the first is all for door 4, and the second is mixed.
  var bench = Bench(List.filled(120, 4) + List.filled(80, 5))
  _ = bench.load(1)
  [plain, mixed, last] = copy bench.yards.bays[bay_index(1, :up)].crates else panic("three wait")
  before = copy bench.ledger.contents

  // Site 1 gets other marks, but everything still goes up from there.
  deeper = hierarchy_with([(3, 0), (2, 0), (1, 3), (4, 2), (5, 3)])
  bench.yards.rebuild(deeper, bench.lids, edit bench.ledger)
  expect bench.yards.bays[bay_index(1, :up)].crates == [plain, mixed, last]
  expect bench.ledger.contents == before

  // Now door 4 is below site 1, and door 5 isn't.
  forked = hierarchy_with([(1, 0), (2, 1), (3, 0), (4, 2), (5, 3)])
  bench.yards.rebuild(forked, bench.lids, edit bench.ledger)
  expect bench.yards.bays[bay_index(1, :down(2))].crates == [plain]
  expect bench.yards.bays[bay_index(1, :up)].crates == [last]
  expect [plain, last].all(crate => bench.ledger.contents[crate] == before[crate])
  expect bench.ledger.contents[mixed].is_empty()
  expect (bench.waiting(1, :down(2)), bench.waiting(1, :up)) == (70, 80)
}
