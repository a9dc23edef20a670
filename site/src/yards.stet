// The yards of all the sites, where crates are unpacked, and their tins are sorted and packed
// again.
import ./hierarchy { Hierarchy }
import ./ledger { Holder, Ledger, Tin }
import ./lids { Lids }
import ./sorting { Mark, Site, Sorter, Way }

pub const crate_size = 50

pub type Crate = Holder

// What waits at one site to go to the next: a heap of loose tins, and a queue of crates. If `to` is
// none, there's no way on from here, and they're cut off.
pub data Bay { at: Site, to: Site?, heap: Holder, crates: List<Crate> = [] }

// What a holder is being used for. A crate that has left its bay is `bound` for a site, where it
// will be sorted or handed in.
pub type Post = indoors | heap(bay: Int) | queued(bay: Int) | bound(to: Site) | spare

// Each site has two bays, for the two directions of the stage between it and its parent. `posts`
// has an entry for each of the ledger's holders, and is only there for the proofs.
pub type Yards {
  pub readonly hierarchy: Hierarchy,
  pub readonly bays: List<Bay>,
  empty_crates: List<Crate> = [],
  pub readonly posts: ProofOnly<List<Post>>,
}
  claim @bays.size == @hierarchy.nodes.size * 2
  claim every index, bay in @bays { (bay.at, bay.to) == stage_of(@hierarchy, index) }
  // Each heap, each waiting crate and each spare is listed just once, and just where its post says.
  claim every index, bay in @bays { @posts.get(bay.heap) == :heap(index) }
  claim every index, bay in @bays {
    every crate in bay.crates { @posts.get(crate) == :queued(index) }
  }
  claim every crate in @empty_crates { @posts.get(crate) == :spare }
  claim every bay in @bays { are_distinct(bay.crates) }
  claim are_distinct(@empty_crates)
  claim every holder, post in @posts {
    match post {
      :heap(index) => 0 <= index < @bays.size and @bays[index].heap == holder
      :queued(index) => 0 <= index < @bays.size and @bays[index].crates.has(holder)
      else => true
    }
  }

pub spec fn are_distinct(items: [Int]) -> Bool {
  every later in 0..items.size {
    every earlier in 0..later { items[earlier] != items[later] }
  }
}

// The yards know of each of the ledger's holders, and no tin is in a crate that they take for
// empty.
pub spec fn Yards.accounts_for(self, ledger: Ledger) -> Bool {
  @posts.size == ledger.contents.size
    and every spot in ledger.spots { @posts[spot.holder] != :spare }
}

spec fn stage_of(hierarchy: Hierarchy, index: Int) -> (Site, Site?) {
  require 0 <= index < hierarchy.nodes.size * 2

  site = index / 2
  parent = hierarchy.nodes[site].parent else return (site, none)
  if index % 2 == 0 { (site, parent) } else { (parent, site) }
}

// The bay that a sorter chooses is in his own yard, and leads to the next site of the tin's route.
pub proof fn bay_leads_on(yards: Yards, site: Site, lid: [Mark]) {
  require 0 <= site < yards.hierarchy.nodes.size

  spec index = bay_index(site, yards.hierarchy.nodes[site].sorter.way_for(lid))
  claim 0 <= index < yards.bays.size and yards.bays[index].at == site
  claim yards.bays[index].to == yards.hierarchy.next_site(site, lid)
}

// A holder's post, if it's at a door or on the way, and so out of the yards' hands.
pub spec fn Yards.post_outside(self, holder: Holder) -> Post? {
  post = try @posts.get(holder)
  if post is :indoors | :bound(_) { post } else { none }
}

// Where the sorter at `site` sends a tin. This is the step that routing.stet's proofs are about.
pub spec fn Yards.next_site(self, site: Site, tin: Tin, lids: Lids) -> Site? {
  door = try @hierarchy.nodes.get(try lids.door_shown(tin))
  if 0 <= site < @hierarchy.nodes.size { @hierarchy.next_site(site, door.code) } else { none }
}

pub spec fn Yards.post_of(self, tin: Tin, ledger: Ledger) -> Post? {
  @posts.get((try ledger.spots.get(tin)).holder)
}

// The bay that a tin is waiting in, whether it's loose or packed.
pub spec fn Yards.bay_of(self, tin: Tin, ledger: Ledger) -> Int? {
  if @post_of(tin, ledger) is some(:heap(index) | :queued(index)) { index } else { none }
}

// A tin is waiting at this site, in the bay that leads to the next site of its route.
pub spec fn Yards.has_sorted(self, tin: Tin, site: Site, lids: Lids, ledger: Ledger) -> Bool {
  index = @bay_of(tin, ledger) else return false
  bay = @bays.get(index) else return false
  bay.at == site and bay.to == @next_site(site, tin, lids)
}

// Every tin that's waiting is in the right bay of its yard.
pub spec fn Yards.are_in_order(self, lids: Lids, ledger: Ledger) -> Bool {
  every tin in 0..ledger.spots.size {
    if @bay_of(tin, ledger) is some(index) { @has_sorted(tin, @bays[index].at, lids, ledger) }
  }
}

// Some two of these tins go on from `site` to different places.
pub spec fn Yards.do_part(self, tins: [Tin], site: Site, lids: Lids) -> Bool {
  any a in tins {
    any b in tins { @next_site(site, a, lids) != @next_site(site, b, lids) }
  }
}

// A crate has been emptied if the tins that it had before part at `site`, and otherwise it's
// queued.
pub spec fn Yards.has_passed_or_opened(
  self,
  crate: Crate,
  site: Site,
  lids: Lids,
  before: Ledger,
) -> Bool {
  tins = before.contents.get(crate) else return false
  if @do_part(tins, site, lids) {
    @posts.get(crate) == :spare
  } else {
    @posts.get(crate) is some(:queued(_))
  }
}

// Each crate that's waiting or on the way has just the tins that it had before.
pub spec fn Yards.keeps_shut(self, before: Ledger, after: Ledger) -> Bool {
  every holder, post in @posts {
    if post is :queued(_) | :bound(_) { after.contents.get(holder) == before.contents.get(holder) }
  }
}

// The site that a tin is at, or is being carried to.
pub spec fn Yards.site_of(self, tin: Tin, lids: Lids, ledger: Ledger) -> Site? {
  post = try @post_of(tin, ledger)
  match post {
    :indoors => lids.door_shown(tin)
    :heap(index) | :queued(index) => @bays[index].at
    :bound(to) => to
    :spare => none
  }
}

pub fn Yards.new(take hierarchy: Hierarchy, edit ledger: Ledger) -> Yards {
  claim identical(result.hierarchy, old hierarchy)
  claim result.accounts_for(ledger) and ledger.spots == old ledger.spots
  claim every holder: Holder {
    result.post_outside(holder)
      == if 0 <= holder < old ledger.contents.size { some(Post.indoors) } else { none }
  }

  spec first_heap = ledger.contents.size
  var bays = List<Bay>()
  for index in 0..hierarchy.nodes.size * 2 {
    invariant ledger.contents.size == first_heap + index and ledger.spots == old ledger.spots

    bays.push(lay_bay(hierarchy, index, ledger.add_holder()))
  }

  Yards {
    hierarchy,
    bays,
    posts: proof_only(
      range_list(0, ledger.contents.size).map(holder => if holder < first_heap {
        Post.indoors
      } else {
        Post.heap(holder - first_heap)
      })
    ),
  }
}

// The index of the bay that a tin waits in, to leave `site` by this way.
pub fn bay_index(site: Site, way: Way) -> Int {
  match way {
    :up => site * 2
    :down(branch) => branch * 2 + 1
  }
}

// A site with no parent has no stage that leads down to it, so its second bay is never used.
fn lay_bay(hierarchy: Hierarchy, index: Int, heap: Holder) -> Bay {
  site = index / 2
  parent = hierarchy.nodes[site].parent
  if index % 2 == 1 and parent is some(above) { return Bay { at: above, to: site, heap } }
  Bay { at: site, to: parent, heap }
}

pub spec fn Bay.holders(self) -> [Holder] { [@heap] + @crates }

pub fn Bay.tin_count(self, ledger: Ledger) -> Int {
  claim result == ledger.count_in(@holders())

  ledger.contents[@heap].size + @crates.sum(crate => ledger.contents[crate].size)
}

fn Yards.sorter(self, site: Site) -> read Sorter { @hierarchy.nodes[site].sorter }

// Puts a loose tin on the heap for its next stage.
pub fn Yards.sort_tin(self, site: Site, tin: Tin, lids: Lids, edit ledger: Ledger) {
  proved require @accounts_for(ledger)
  claim @accounts_for(ledger) and ledger.spots.size == old ledger.spots.size
  claim @post_of(tin, ledger) is some(:heap(_)) and @has_sorted(tin, site, lids, ledger)
  claim every other, spot in ledger.spots {
    other == tin or spot.holder == (old ledger.spots)[other].holder
  }

  claim if (old self).post_of(tin, old ledger) is some(:indoors | :heap(_)) {
    @keeps_shut(old ledger, ledger)
  }

  way = @sorter(site).way_for(lids.marks(tin, @hierarchy))
  ledger.move(tin, @bays[bay_index(site, way)].heap)
}

// Passes a crate on as it is, unless its tins part here. Returns whether it was opened.
pub fn Yards.sort_crate(
  edit self,
  site: Site,
  crate: Crate,
  lids: Lids,
  edit ledger: Ledger,
) -> ignorable Bool {
  proved require @accounts_for(ledger) and @posts.get(crate) == :bound(site)
  claim @accounts_for(ledger)
  claim every holder: Holder {
    @post_outside(holder) == if holder == crate { none } else { old @post_outside(holder) }
  }

  claim identical(@hierarchy, old @hierarchy) and ledger.spots.size == old ledger.spots.size
  claim @posts == posted(old @posts, [crate], @posts[crate])

  claim result == @do_part((old ledger).contents[crate], site, lids)
  claim @has_passed_or_opened(crate, site, lids, old ledger) and @keeps_shut(old ledger, ledger)

  // Opened or not, each of its tins ends up in the bay for its own next stage. No other tin moves.
  claim every tin, was in old ledger.spots {
    if was.holder == crate {
      @has_sorted(tin, site, lids, ledger)
    } else {
      ledger.spots[tin].holder == was.holder
    }
  }

  shared =
    @sorter(site).way_for_crate(ledger.contents[crate].map(tin => lids.marks(tin, @hierarchy)))
  if shared is some(way) {
    @bays[bay_index(site, way)].crates.push(crate)
    @posts = proof_only(posted(@posts, [crate], :queued(bay_index(site, way))))
    return false
  }

  while ledger.contents[crate].last() is some(tin) {
    invariant @accounts_for(ledger) and ledger.spots.size == old ledger.spots.size
    invariant every other, was in old ledger.spots {
      ledger.spots[other].holder == was.holder
        or (was.holder == crate
          and @post_of(other, ledger) is some(:heap(_))
          and @has_sorted(other, site, lids, ledger))
    }

    invariant every holder, post in @posts {
      if holder != crate and post is :queued(_) | :bound(_) {
        ledger.contents[holder] == (old ledger).contents[holder]
      }
    }

    @sort_tin(site, tin, lids, edit ledger)
  }

  @take_back(crate, ledger)
  true
}

pub fn Yards.take_back(edit self, crate: Crate, ledger: Ledger) {
  proved require @accounts_for(ledger) and @posts.get(crate) is some(:bound(_))
  require ledger.contents[crate].is_empty()
  claim @accounts_for(ledger)
  claim @posts == posted(old @posts, [crate], :spare)
  claim identical(@hierarchy, old @hierarchy) and @bays == old @bays

  @empty_crates.push(crate)
  @posts = proof_only(posted(@posts, [crate], :spare))
}

spec fn posted(posts: [Post], holders: [Holder], post: Post) -> [Post] {
  claim result.size == posts.size
  claim every holder in 0..posts.size {
    result[holder] == if holders.has(holder) { post } else { posts[holder] }
  }

  range_list(0, posts.size).map(holder => if holders.has(holder) { post } else { posts[holder] })
}

// Takes up to `most` crates from a bay, oldest first, after packing what it can of the heap.
pub fn Yards.load(
  edit self,
  index: Int,
  most: Size,
  lids: Lids,
  edit ledger: Ledger,
) -> List<Crate> {
  proved require @accounts_for(ledger)
  require @bays[index].to is not none
  claim @accounts_for(ledger) and are_distinct(result)
  claim every crate in result {
    old @post_outside(crate) is none
      and @posts.get(crate) is some(:bound(to))
      and @bays[index].to == to
  }

  claim every holder: Holder {
    result.has(holder) or @post_outside(holder) == old @post_outside(holder)
  }

  claim identical(@hierarchy, old @hierarchy) and ledger.spots.size == old ledger.spots.size

  claim (old self).keeps_shut(old ledger, ledger)
  claim every holder, post in old @posts {
    post == :spare or @posts[holder] == post or (post == :queued(index) and result.has(holder))
  }

  // The tins that leave are from this bay, and every other tin stays where it was waiting.
  claim every tin, spot in ledger.spots {
    if (old self).bay_of(tin, old ledger) == index {
      result.has(spot.holder) or @bay_of(tin, ledger) == index
    } else {
      spot.holder == (old ledger.spots)[tin].holder
        and @post_of(tin, ledger) == (old self).post_of(tin, old ledger)
    }
  }

  // The crates are filled from the packing order, and queue behind those that were there. So
  // nothing but the one mark says which tins travel together.
  spec order = (old self).packing_order(index, lids, old ledger)
  spec waiting = (old @bays)[index].crates
  spec count = crates_to_fill(order.size, waiting.size, most)
  claim result.size == min(most, waiting.size + count)
    and result.size + @bays[index].crates.size == waiting.size + count
  claim every k, crate in waiting { (result + @bays[index].crates)[k] == crate }
  claim every k in 0..count {
    ledger.contents[(result + @bays[index].crates)[waiting.size + k]]
      == order[k * crate_size..min((k + 1) * crate_size, order.size)]
  }

  heap = @packing_order(index, lids, ledger)
  prove are_distinct(heap)
  for filled in 0..crates_to_fill(heap.size, @bays[index].crates.size, most) {
    invariant @bays[index].crates.size == waiting.size + filled
      and @bays[index].crates[..waiting.size] == waiting
    invariant every k in 0..filled {
      ledger.contents[@bays[index].crates[waiting.size + k]]
        == heap[k * crate_size..min((k + 1) * crate_size, heap.size)]
    }

    invariant every later in filled * crate_size..heap.size {
      @post_of(heap[later], ledger) == :heap(index)
    }

    invariant every tin, spot in ledger.spots {
      (spot.holder == (old ledger.spots)[tin].holder
          and @post_of(tin, ledger) == (old self).post_of(tin, old ledger))
        or ((old self).post_of(tin, old ledger) == :heap(index)
          and @post_of(tin, ledger) == :queued(index))
    }

    invariant every holder, post in old @posts { post == :spare or @posts.get(holder) == post }

    tins = heap[filled * crate_size..min((filled + 1) * crate_size, heap.size)]
    @pack(index, tins, edit ledger)
  }

  edit queue = @bays[index].crates
  loaded = queue[..min(most, queue.size)].list()
  queue.remove_range(0, loaded.size)
  @posts = proof_only(posted(@posts, loaded, :bound(@bays[index].to else 0)))
  loaded
}

// A few tins that couldn't leave now anyway can wait for enough to fill a crate.
fn crates_to_fill(loose: Size, waiting: Size, most: Size) -> Size {
  full = loose / crate_size
  if waiting + full >= most { full } else { loose.ceil_div(crate_size) }
}

// Tins with the same mark share every stage up to the place that has that mark, and tins with
// neighboring marks share most of them. So packing in that order keeps crates shut for longest.
pub fn Yards.packing_order(self, index: Int, lids: Lids, ledger: Ledger) -> List<Tin> {
  require 0 <= index < @bays.size
  proved require @accounts_for(ledger)

  spec site = @bays[index].at
  claim is_permutation(result, ledger.contents[@bays[index].heap])

  // Tins that agree in the sorter's mark stay as they lay, whatever else is true of them.
  claim every later, b in result {
    every earlier in 0..later {
      a = result[earlier]
      @mark_read(site, a, lids) < @mark_read(site, b, lids)
        or (@mark_read(site, a, lids) == @mark_read(site, b, lids)
          and ledger.spots[a].slot < ledger.spots[b].slot)
    }
  }

  sorter = @sorter(@bays[index].at)
  ledger.contents[@bays[index].heap].sorted_by(
    tin => sorter.mark_on(lids.marks(tin, @hierarchy)) else -1
  )
}

// The mark for the tier below a site's. A lid whose code is too short comes before all the others.
pub spec fn Yards.mark_read(self, site: Site, tin: Tin, lids: Lids) -> Mark {
  require 0 <= site < @hierarchy.nodes.size

  door = lids.door_shown(tin) else return -1
  @hierarchy.nodes.get(door)?.code.get(@hierarchy.nodes[site].tier()) else -1
}

// Puts these tins in an empty crate, at the back of a bay's queue.
fn Yards.pack(edit self, index: Int, tins: [Tin], edit ledger: Ledger) {
  require 0 <= index < @bays.size
  proved require @accounts_for(ledger) and are_distinct(tins)
  claim @bays[index].crates.last() is some(crate)
    and @bays[index].crates == (old @bays)[index].crates + [crate]
    and ledger.contents[crate] == tins
  claim @accounts_for(ledger) and identical(@hierarchy, old @hierarchy)
  claim every holder: Holder { @post_outside(holder) == old @post_outside(holder) }
  claim ledger.spots.size == old ledger.spots.size
  claim every tin, spot in ledger.spots {
    if tins.has(tin) {
      @post_of(tin, ledger) == :queued(index)
    } else {
      spot.holder == (old ledger.spots)[tin].holder
        and @post_of(tin, ledger) == (old self).post_of(tin, old ledger)
    }
  }

  claim every holder, post in old @posts { post == :spare or @posts.get(holder) == post }
  claim if every tin in tins { (old self).post_of(tin, old ledger) == :heap(index) } {
    (old self).keeps_shut(old ledger, ledger)
  }

  crate = @empty_crates.pop() else ledger.add_holder()
  @bays[index].crates.push(crate)
  @posts = proof_only(
    if crate < @posts.size {
      posted(@posts, [crate], :queued(index))
    } else {
      @posts + [Post.queued(index)]
    }
  )
  for done, tin in tins {
    invariant @accounts_for(ledger) and ledger.spots.size == old ledger.spots.size
    invariant every other, spot in ledger.spots {
      spot.holder == if tins[..done].has(other) { crate } else { (old ledger.spots)[other].holder }
    }

    invariant ledger.contents[crate] == tins[..done]

    ledger.move(tin, crate)
  }
}

// Changes to a new hierarchy. Everything that's waiting is sorted again where it stands, by its
// fresh marks.
pub fn Yards.rebuild(edit self, take hierarchy: Hierarchy, lids: Lids, edit ledger: Ledger) {
  require hierarchy.nodes.size == @hierarchy.nodes.size
  proved require @accounts_for(ledger)
  claim @accounts_for(ledger)
  claim every holder: Holder { @post_outside(holder) == old @post_outside(holder) }
  claim identical(@hierarchy, old hierarchy) and ledger.spots.size == old ledger.spots.size
  claim every tin, was in old ledger.spots {
    if (old self).bay_of(tin, old ledger) is some(index) {
      @has_sorted(tin, (old @bays)[index].at, lids, ledger)
    } else {
      ledger.spots[tin].holder == was.holder
    }
  }

  // A waiting crate is opened just if its tins now part where it stands, and no other crate is.
  claim every bay in old @bays {
    every crate in bay.crates { @has_passed_or_opened(crate, bay.at, lids, old ledger) }
  }

  claim @keeps_shut(old ledger, ledger)

  heaps = @bays.map(bay => copy ledger.contents[bay.heap])
  fresh_bays = List.filled_by(@bays.size, index => lay_bay(hierarchy, index, @bays[index].heap))
  old_bays = replace(edit @bays, fresh_bays)
  @hierarchy = hierarchy
  @posts = proof_only(
    @posts.map(post => if post is :queued(index) {
      Post.bound(old_bays.get(index)?.at else 0)
    } else {
      post
    })
  )
  for index, bay in old_bays {
    invariant every crate, post in old @posts {
      if post is :queued(i) and i < index {
        @has_passed_or_opened(crate, old_bays[i].at, lids, old ledger)
      }
    }

    for done, tin in heaps[index] {
      invariant @accounts_for(ledger)
      invariant every other, was in old ledger.spots {
        if (old self).bay_of(other, old ledger) is some(i)
            and (i < index or (was.holder == bay.heap and was.slot < done)) {
          @has_sorted(other, old_bays[i].at, lids, ledger)
        } else {
          ledger.spots[other].holder == was.holder
        }
      }

      invariant @keeps_shut(old ledger, ledger)

      @sort_tin(bay.at, tin, lids, edit ledger)
    }

    for done, crate in bay.crates {
      invariant every holder: Holder {
        @post_outside(holder)
          == if (old @posts).get(holder) is some(:queued(i))
              and (i > index or bay.crates[done..].has(holder)) {
                Post.bound(old_bays[i].at)
              } else {
                old @post_outside(holder)
              }
      }

      invariant every other, was in old ledger.spots {
        if (old self).bay_of(other, old ledger) is some(i)
            and (i < index or (i == index and not bay.crates[done..].has(was.holder))) {
          @has_sorted(other, old_bays[i].at, lids, ledger)
        } else {
          ledger.spots[other].holder == was.holder
        }
      }

      invariant @keeps_shut(old ledger, ledger)
      invariant every sorted, post in old @posts {
        if post is :queued(i) and (i < index or bay.crates[..done].has(sorted)) {
          @has_passed_or_opened(sorted, old_bays[i].at, lids, old ledger)
        }
      }

      @sort_crate(bay.at, crate, lids, edit ledger)
    }
  }
}
