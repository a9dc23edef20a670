// The yards of all the sites, where crates are unpacked, and their tins are sorted and packed
// again.
import ./hierarchy { Hierarchy }
import ./ledger { Holder, Ledger, Tin }
import ./lids { Lids }
import ./sorting { Mark, Site, Sorter, Way }

part yards/terms, yards/loading, yards/rebuilding

pub const crate_size = 50

pub type Crate = Holder

// What waits at one site to go to the next: a heap of loose tins, and a queue of crates. If `to` is
// none, there's no way on from here, and they're cut off.
pub data Bay { at: Site, to: Site?, heap: Holder, crates: List<Crate> = [] }

// Each site has two bays, for the two directions of the stage between it and its parent. `posts`
// has an entry for each of the ledger's holders, and is only there for the proofs.
pub type Yards {
  pub readonly hierarchy: Hierarchy,
  pub readonly bays: List<Bay>,
  empty_crates: List<Crate> = [],
  pub readonly posts: ProofOnly<List<Post>>,
}
  claim @bays.size == @hierarchy.nodes.size * 2
  claim every index, bay in @bays { (bay.at, bay.to) == stage_of(@hierarchy, index) }
  // Each heap, each waiting crate and each spare is listed just once, and just where its post says.
  claim every index, bay in @bays { @posts.get(bay.heap) == :heap(index) }
  claim every index, bay in @bays {
    every crate in bay.crates { @posts.get(crate) == :queued(index) }
  }
  claim every crate in @empty_crates { @posts.get(crate) == :spare }
  claim every bay in @bays { are_distinct(bay.crates) }
  claim are_distinct(@empty_crates)
  claim every holder, post in @posts {
    match post {
      :heap(index) => 0 <= index < @bays.size and @bays[index].heap == holder
      :queued(index) => 0 <= index < @bays.size and @bays[index].crates.has(holder)
      else => true
    }
  }

// Where a bay is, and where it leads.
spec fn stage_of(hierarchy: Hierarchy, index: Int) -> (Site, Site?) {
  require 0 <= index < hierarchy.nodes.size * 2

  site = index / 2
  parent = hierarchy.nodes[site].parent else return (site, none)
  if index % 2 == 0 { (site, parent) } else { (parent, site) }
}

// The bay that a sorter chooses is in his own yard, and leads to the next site of the tin's route.
pub proof fn bay_leads_on(yards: Yards, site: Site, lid: [Mark]) {
  require 0 <= site < yards.hierarchy.nodes.size

  spec index = bay_index(site, yards.hierarchy.nodes[site].sorter.way_for(lid))
  claim 0 <= index < yards.bays.size and yards.bays[index].at == site
  claim yards.bays[index].to == yards.hierarchy.next_site(site, lid)
}

pub fn Yards.new(take hierarchy: Hierarchy, edit ledger: Ledger) -> Yards {
  claim identical(result.hierarchy, old hierarchy)
  claim result.accounts_for(ledger) and ledger.spots == old ledger.spots
  claim every holder: Holder {
    result.post_outside(holder)
      == if 0 <= holder < old ledger.contents.size { some(Post.indoors) } else { none }
  }

  spec first_heap = ledger.contents.size
  var bays = List<Bay>()
  for index in 0..hierarchy.nodes.size * 2 {
    invariant ledger.contents.size == first_heap + index and ledger.spots == old ledger.spots

    bays.push(lay_bay(hierarchy, index, ledger.add_holder()))
  }

  Yards {
    hierarchy,
    bays,
    posts: proof_only(
      range_list(0, ledger.contents.size).map(holder => if holder < first_heap {
        Post.indoors
      } else {
        Post.heap(holder - first_heap)
      })
    ),
  }
}

// The index of the bay that a tin waits in, to leave `site` by this way.
pub fn bay_index(site: Site, way: Way) -> Int {
  match way {
    :up => site * 2
    :down(branch) => branch * 2 + 1
  }
}

// A site with no parent has no stage that leads down to it, so its second bay is never used.
fn lay_bay(hierarchy: Hierarchy, index: Int, heap: Holder) -> Bay {
  site = index / 2
  parent = hierarchy.nodes[site].parent
  if index % 2 == 1 and parent is some(above) { return Bay { at: above, to: site, heap } }
  Bay { at: site, to: parent, heap }
}

pub spec fn Bay.holders(self) -> [Holder] { [@heap] + @crates }

pub fn Bay.tin_count(self, ledger: Ledger) -> Int {
  claim result == ledger.count_in(@holders())

  ledger.contents[@heap].size + @crates.sum(crate => ledger.contents[crate].size)
}

// The tins here that have no way on.
pub fn Bay.cut_off_count(self, ledger: Ledger) -> Int {
  if @to is none { @tin_count(ledger) } else { 0 }
}

fn Yards.sorter(self, site: Site) -> read Sorter { @hierarchy.nodes[site].sorter }

// Puts a loose tin on the heap for its next stage.
pub fn Yards.sort_tin(self, site: Site, tin: Tin, lids: Lids, edit ledger: Ledger) {
  proved require @accounts_for(ledger)
  claim @accounts_for(ledger) and ledger.spots.size == old ledger.spots.size
  claim @post_of(tin, ledger) is some(:heap(_)) and @has_sorted(tin, site, lids, ledger)
  claim every other, spot in ledger.spots {
    other == tin or spot.holder == (old ledger.spots)[other].holder
  }

  claim if (old self).post_of(tin, old ledger) is some(:indoors | :heap(_)) {
    @keeps_shut(old ledger, ledger)
  }

  way = @sorter(site).way_for(lids.marks(tin, @hierarchy))
  ledger.move(tin, @bays[bay_index(site, way)].heap)
}

// Passes a crate on as it is, unless its tins part here. Returns whether it was opened.
pub fn Yards.sort_crate(
  edit self,
  site: Site,
  crate: Crate,
  lids: Lids,
  edit ledger: Ledger,
) -> ignorable Bool {
  proved require @accounts_for(ledger) and @posts.get(crate) == :bound(site)
  claim @accounts_for(ledger)
  claim every holder: Holder {
    @post_outside(holder) == if holder == crate { none } else { old @post_outside(holder) }
  }

  claim identical(@hierarchy, old @hierarchy) and ledger.spots.size == old ledger.spots.size
  claim @posts == posted(old @posts, [crate], @posts[crate])

  // It's opened just if its tins part here, and no other crate is.
  claim result == @do_part((old ledger).contents[crate], site, lids)
  claim @has_passed_or_opened(crate, site, lids, old ledger) and @keeps_shut(old ledger, ledger)

  // Opened or not, each of its tins ends up in the bay for its own next stage. No other tin moves.
  claim every tin, was in old ledger.spots {
    if was.holder == crate {
      @has_sorted(tin, site, lids, ledger)
    } else {
      ledger.spots[tin].holder == was.holder
    }
  }

  shared =
    @sorter(site).way_for_crate(ledger.contents[crate].map(tin => lids.marks(tin, @hierarchy)))
  if shared is some(way) {
    @bays[bay_index(site, way)].crates.push(crate)
    @posts = proof_only(posted(@posts, [crate], :queued(bay_index(site, way))))
    return false
  }

  while ledger.contents[crate].last() is some(tin) {
    invariant @accounts_for(ledger) and ledger.spots.size == old ledger.spots.size
    invariant every other, was in old ledger.spots {
      ledger.spots[other].holder == was.holder
        or (was.holder == crate
          and @post_of(other, ledger) is some(:heap(_))
          and @has_sorted(other, site, lids, ledger))
    }

    invariant every holder, post in @posts {
      if holder != crate and post is :queued(_) | :bound(_) {
        ledger.contents[holder] == (old ledger).contents[holder]
      }
    }

    @sort_tin(site, tin, lids, edit ledger)
  }

  @take_back(crate, ledger)
  true
}

// Keeps an empty crate, to be packed again.
pub fn Yards.take_back(edit self, crate: Crate, ledger: Ledger) {
  proved require @accounts_for(ledger) and @posts.get(crate) is some(:bound(_))
  proved require ledger.contents[crate].is_empty()
  claim @accounts_for(ledger)
  claim @posts == posted(old @posts, [crate], :spare)
  claim identical(@hierarchy, old @hierarchy) and @bays == old @bays

  @empty_crates.push(crate)
  @posts = proof_only(posted(@posts, [crate], :spare))
}
