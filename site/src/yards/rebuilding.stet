// What becomes of the waiting tins when the map changes.
part of yards

// Changes to a new hierarchy. Everything that's waiting is sorted again where it stands, by its
// fresh marks.
pub fn Yards.rebuild(edit self, take hierarchy: Hierarchy, lids: Lids, edit ledger: Ledger) {
  require hierarchy.nodes.size == @hierarchy.nodes.size
  proved require @accounts_for(ledger)
  claim @accounts_for(ledger)
  claim every holder: Holder { @post_outside(holder) == old @post_outside(holder) }
  claim identical(@hierarchy, old hierarchy) and ledger.spots.size == old ledger.spots.size

  // Each waiting tin ends up in the right bay of the same yard, and no other tin moves.
  claim every tin, was in old ledger.spots {
    if (old self).bay_of(tin, old ledger) is some(index) {
      @has_sorted(tin, (old @bays)[index].at, lids, ledger)
    } else {
      ledger.spots[tin].holder == was.holder
    }
  }

  // A waiting crate is opened just if its tins now part where it stands, and no other crate is.
  claim every bay in old @bays {
    every crate in bay.crates { @has_passed_or_opened(crate, bay.at, lids, old ledger) }
  }

  claim @keeps_shut(old ledger, ledger)

  heaps = @bays.map(bay => copy ledger.contents[bay.heap])
  fresh_bays = List.filled_by(@bays.size, index => lay_bay(hierarchy, index, @bays[index].heap))
  old_bays = replace(edit @bays, fresh_bays)
  @hierarchy = hierarchy

  // Until it's sorted again, a crate counts as having just arrived.
  @posts = proof_only(
    @posts.map(post => if post is :queued(index) {
      Post.bound(old_bays.get(index)?.at else 0)
    } else {
      post
    })
  )
  for index, bay in old_bays {
    invariant every crate, post in old @posts {
      if post is :queued(i) and i < index {
        @has_passed_or_opened(crate, old_bays[i].at, lids, old ledger)
      }
    }

    for done, tin in heaps[index] {
      invariant @accounts_for(ledger)
      invariant every other, was in old ledger.spots {
        if (old self).bay_of(other, old ledger) is some(i)
            and (i < index or (was.holder == bay.heap and was.slot < done)) {
          @has_sorted(other, old_bays[i].at, lids, ledger)
        } else {
          ledger.spots[other].holder == was.holder
        }
      }

      invariant @keeps_shut(old ledger, ledger)

      @sort_tin(bay.at, tin, lids, edit ledger)
    }

    for done, crate in bay.crates {
      invariant every holder: Holder {
        @post_outside(holder)
          == if (old @posts).get(holder) is some(:queued(i))
              and (i > index or bay.crates[done..].has(holder)) {
                Post.bound(old_bays[i].at)
              } else {
                old @post_outside(holder)
              }
      }

      invariant every other, was in old ledger.spots {
        if (old self).bay_of(other, old ledger) is some(i)
            and (i < index or (i == index and not bay.crates[done..].has(was.holder))) {
          @has_sorted(other, old_bays[i].at, lids, ledger)
        } else {
          ledger.spots[other].holder == was.holder
        }
      }

      invariant @keeps_shut(old ledger, ledger)
      invariant every sorted, post in old @posts {
        if post is :queued(i) and (i < index or bay.crates[..done].has(sorted)) {
          @has_passed_or_opened(sorted, old_bays[i].at, lids, old ledger)
        }
      }

      @sort_crate(bay.at, crate, lids, edit ledger)
    }
  }
}
