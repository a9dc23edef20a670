// The yards of all the sites, where crates are unpacked, and their tins are sorted and packed
// again.
import ./hierarchy { Hierarchy }
import ./ledger { Holder, Ledger, Tin }
import ./lids { Lids }
import ./sorting { Mark, Site, Sorter, Way }

pub const crate_size = 50

pub type Crate = Holder

// What waits at one site to go to the next: a heap of loose tins, and a queue of crates. If `to` is
// none, there's no way on from here, and they're cut off.
pub data Bay { at: Site, to: Site?, heap: Holder, crates: List<Crate> = [] }

// Each site has two bays, for the two directions of the stage between it and its parent.
pub type Yards {
  pub readonly hierarchy: Hierarchy,
  pub readonly bays: List<Bay>,
  empty_crates: List<Crate> = [],
}
  claim @bays.size == @hierarchy.nodes.size * 2
  claim every index, bay in @bays { (bay.at, bay.to) == stage_of(@hierarchy, index) }

spec fn stage_of(hierarchy: Hierarchy, index: Int) -> (Site, Site?) {
  require 0 <= index < hierarchy.nodes.size * 2

  site = index / 2
  parent = hierarchy.nodes[site].parent else return (site, none)
  if index % 2 == 0 { (site, parent) } else { (parent, site) }
}

// The bay that a sorter chooses is in his own yard, and leads to the next site of the tin's route.
pub proof fn bay_leads_on(yards: Yards, site: Site, lid: [Mark]) {
  require 0 <= site < yards.hierarchy.nodes.size

  spec index = bay_index(site, yards.hierarchy.nodes[site].sorter.way_for(lid))
  claim 0 <= index < yards.bays.size and yards.bays[index].at == site
  claim yards.bays[index].to == yards.hierarchy.next_site(site, lid)
}

pub fn Yards.new(take hierarchy: Hierarchy, edit ledger: Ledger) -> Yards {
  var bays = List<Bay>()
  for index in 0..hierarchy.nodes.size * 2 {
    bays.push(lay_bay(hierarchy, index, ledger.add_holder()))
  }

  Yards { hierarchy, bays }
}

// The index of the bay that a tin waits in, to leave `site` by this way.
pub fn bay_index(site: Site, way: Way) -> Int {
  match way {
    :up => site * 2
    :down(branch) => branch * 2 + 1
  }
}

// A site with no parent has no stage that leads down to it, so its second bay is never used.
fn lay_bay(hierarchy: Hierarchy, index: Int, heap: Holder) -> Bay {
  site = index / 2
  parent = hierarchy.nodes[site].parent
  if index % 2 == 1 and parent is some(above) { return Bay { at: above, to: site, heap } }
  Bay { at: site, to: parent, heap }
}

pub fn Bay.tin_count(self, ledger: Ledger) -> Int {
  ledger.contents[@heap].size + @crates.sum(crate => ledger.contents[crate].size)
}

fn Yards.sorter(self, site: Site) -> read Sorter { @hierarchy.nodes[site].sorter }

// Puts a loose tin on the heap for its next stage.
pub fn Yards.sort_tin(self, site: Site, tin: Tin, lids: Lids, edit ledger: Ledger) {
  way = @sorter(site).way_for(lids.marks(tin, @hierarchy))
  ledger.move(tin, @bays[bay_index(site, way)].heap)
}

// Passes a crate on as it is, unless its tins part here. Returns whether it was opened.
pub fn Yards.sort_crate(
  edit self,
  site: Site,
  crate: Crate,
  lids: Lids,
  edit ledger: Ledger,
) -> ignorable Bool {
  shared =
    @sorter(site).way_for_crate(ledger.contents[crate].map(tin => lids.marks(tin, @hierarchy)))
  if shared is some(way) {
    @bays[bay_index(site, way)].crates.push(crate)
    return false
  }

  while ledger.contents[crate].last() is some(tin) { @sort_tin(site, tin, lids, edit ledger) }
  @take_back(crate)
  true
}

// The crate has to be empty.
pub fn Yards.take_back(edit self, crate: Crate) { @empty_crates.push(crate) }

// Takes up to `most` crates from a bay, oldest first, after packing what it can of the heap.
pub fn Yards.load(
  edit self,
  index: Int,
  most: Size,
  lids: Lids,
  edit ledger: Ledger,
) -> List<Crate> {
  // Tins with the same mark share every stage up to the place that has that mark, and tins with
  // neighboring marks share most of them. So packing in that order keeps crates shut for longest.
  sorter = @hierarchy.nodes[@bays[index].at].sorter
  heap = ledger.contents[@bays[index].heap].sorted_by(
    tin => sorter.mark_on(lids.marks(tin, @hierarchy)) else -1
  )

  for tins in heap.chunks(crate_size) {
    // A few tins that couldn't leave now anyway can wait for enough to fill a crate.
    if tins.size < crate_size and @bays[index].crates.size >= most { break }
    crate = @empty_crates.pop() else ledger.add_holder()
    for tin in tins { ledger.move(tin, crate) }
    @bays[index].crates.push(crate)
  }

  edit queue = @bays[index].crates
  loaded = queue[..min(most, queue.size)].list()
  queue.remove_range(0, loaded.size)
  loaded
}

// Changes to a new hierarchy. Everything that's waiting is sorted again where it stands, by its
// fresh marks.
pub fn Yards.rebuild(edit self, take hierarchy: Hierarchy, lids: Lids, edit ledger: Ledger) {
  require hierarchy.nodes.size == @hierarchy.nodes.size

  heaps = @bays.map(bay => copy ledger.contents[bay.heap])
  fresh_bays = List.filled_by(@bays.size, index => lay_bay(hierarchy, index, @bays[index].heap))
  old_bays = replace(edit @bays, fresh_bays)
  @hierarchy = hierarchy
  for index, bay in old_bays {
    for tin in heaps[index] { @sort_tin(bay.at, tin, lids, edit ledger) }
    for crate in bay.crates { @sort_crate(bay.at, crate, lids, edit ledger) }
  }
}
