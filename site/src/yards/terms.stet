// The words that the claims about yards and traffic are written in. None of this is ever run.
part of yards

// What a holder is being used for. A crate that has left its bay is `bound` for a site, where it
// will be sorted or handed in.
pub type Post = indoors | heap(bay: Int) | queued(bay: Int) | bound(to: Site) | spare

// The posts once these holders have been given a new one.
spec fn posted(posts: [Post], holders: [Holder], post: Post) -> [Post] {
  claim result.size == posts.size
  claim every holder in 0..posts.size {
    result[holder] == if holders.has(holder) { post } else { posts[holder] }
  }

  range_list(0, posts.size).map(holder => if holders.has(holder) { post } else { posts[holder] })
}

pub spec fn are_distinct(items: [Int]) -> Bool {
  every later in 0..items.size {
    every earlier in 0..later { items[earlier] != items[later] }
  }
}

// The yards know of each of the ledger's holders, and no tin is in a crate that they take for
// empty.
pub spec fn Yards.accounts_for(self, ledger: Ledger) -> Bool {
  @posts.size == ledger.contents.size
    and every spot in ledger.spots { @posts[spot.holder] != :spare }
}

// A holder's post, if it's at a door or on the way, and so out of the yards' hands.
pub spec fn Yards.post_outside(self, holder: Holder) -> Post? {
  post = try @posts.get(holder)
  if post is :indoors | :bound(_) { post } else { none }
}

// Where the sorter at `site` sends a tin. This is the step that routing.stet's proofs are about.
pub spec fn Yards.next_site(self, site: Site, tin: Tin, lids: Lids) -> Site? {
  door = try @hierarchy.nodes.get(try lids.door_shown(tin))
  if 0 <= site < @hierarchy.nodes.size { @hierarchy.next_site(site, door.code) } else { none }
}

pub spec fn Yards.post_of(self, tin: Tin, ledger: Ledger) -> Post? {
  @posts.get((try ledger.spots.get(tin)).holder)
}

// The bay that a tin is waiting in, whether it's loose or packed.
pub spec fn Yards.bay_of(self, tin: Tin, ledger: Ledger) -> Int? {
  if @post_of(tin, ledger) is some(:heap(index) | :queued(index)) { index } else { none }
}

// A tin is waiting at this site, in the bay that leads to the next site of its route.
pub spec fn Yards.has_sorted(self, tin: Tin, site: Site, lids: Lids, ledger: Ledger) -> Bool {
  index = @bay_of(tin, ledger) else return false
  bay = @bays.get(index) else return false
  bay.at == site and bay.to == @next_site(site, tin, lids)
}

// Every tin that's waiting is in the right bay of its yard.
pub spec fn Yards.are_in_order(self, lids: Lids, ledger: Ledger) -> Bool {
  every tin in 0..ledger.spots.size {
    if @bay_of(tin, ledger) is some(index) { @has_sorted(tin, @bays[index].at, lids, ledger) }
  }
}

// Some two of these tins go on from `site` to different places.
pub spec fn Yards.do_part(self, tins: [Tin], site: Site, lids: Lids) -> Bool {
  any a in tins {
    any b in tins { @next_site(site, a, lids) != @next_site(site, b, lids) }
  }
}

// A crate has been emptied if the tins that it had before part at `site`, and otherwise it's
// queued.
pub spec fn Yards.has_passed_or_opened(
  self,
  crate: Crate,
  site: Site,
  lids: Lids,
  before: Ledger,
) -> Bool {
  tins = before.contents.get(crate) else return false
  if @do_part(tins, site, lids) {
    @posts.get(crate) == :spare
  } else {
    @posts.get(crate) is some(:queued(_))
  }
}

// Whether a holder is a crate that's waiting or on the way.
pub spec fn Yards.is_packed(self, holder: Holder) -> Bool {
  @posts.get(holder) is some(:queued(_) | :bound(_))
}

// Each crate that's waiting or on the way has just the tins that it had before.
pub spec fn Yards.keeps_shut(self, before: Ledger, after: Ledger) -> Bool {
  every holder in 0..@posts.size {
    if @is_packed(holder) { after.contents.get(holder) == before.contents.get(holder) }
  }
}

// The site that a tin is at, or is being carried to.
pub spec fn Yards.site_of(self, tin: Tin, lids: Lids, ledger: Ledger) -> Site? {
  post = try @post_of(tin, ledger)
  match post {
    :indoors => lids.door_shown(tin)
    :heap(index) | :queued(index) => @bays[index].at
    :bound(to) => to
    :spare => none
  }
}

// The mark for the tier below a site's. A lid whose code is too short comes before all the others.
pub spec fn Yards.mark_read(self, site: Site, tin: Tin, lids: Lids) -> Mark {
  require 0 <= site < @hierarchy.nodes.size

  door = lids.door_shown(tin) else return -1
  @hierarchy.nodes.get(door)?.code.get(@hierarchy.nodes[site].tier()) else -1
}
