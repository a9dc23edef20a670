// How a bay's heap is packed into crates, and which of them leave.
part of yards

// Takes up to `most` crates from a bay, oldest first, after packing what it can of the heap.
pub fn Yards.load(
  edit self,
  index: Int,
  most: Size,
  lids: Lids,
  edit ledger: Ledger,
) -> List<Crate> {
  proved require @accounts_for(ledger)
  require @bays[index].to is not none
  claim @accounts_for(ledger) and are_distinct(result)

  // The crates that leave are bound for where the bay leads.
  claim every crate in result {
    old @post_outside(crate) is none
      and @posts.get(crate) is some(:bound(to))
      and @bays[index].to == to
  }

  claim every holder: Holder {
    result.has(holder) or @post_outside(holder) == old @post_outside(holder)
  }

  claim identical(@hierarchy, old @hierarchy) and ledger.spots.size == old ledger.spots.size

  // No crate that was already packed is opened or added to.
  claim (old self).keeps_shut(old ledger, ledger)
  claim every holder, post in old @posts {
    post == :spare or @posts[holder] == post or (post == :queued(index) and result.has(holder))
  }

  // The tins that leave are from this bay, and every other tin stays where it was waiting.
  claim every tin, spot in ledger.spots {
    if (old self).bay_of(tin, old ledger) == index {
      result.has(spot.holder) or @bay_of(tin, ledger) == index
    } else {
      spot.holder == (old ledger.spots)[tin].holder
        and @post_of(tin, ledger) == (old self).post_of(tin, old ledger)
    }
  }

  // The crates are filled from the packing order, and queue behind those that were there. So
  // nothing but the one mark says which tins travel together.
  spec order = (old self).packing_order(index, lids, old ledger)
  spec waiting = (old @bays)[index].crates
  spec count = crates_to_fill(order.size, waiting.size, most)
  claim result.size == min(most, waiting.size + count)
    and result.size + @bays[index].crates.size == waiting.size + count
  claim every k, crate in waiting { (result + @bays[index].crates)[k] == crate }
  claim every k in 0..count {
    ledger.contents[(result + @bays[index].crates)[waiting.size + k]]
      == order[k * crate_size..min((k + 1) * crate_size, order.size)]
  }

  heap = @packing_order(index, lids, ledger)
  prove are_distinct(heap)
  for filled in 0..crates_to_fill(heap.size, @bays[index].crates.size, most) {
    invariant @bays[index].crates.size == waiting.size + filled
      and @bays[index].crates[..waiting.size] == waiting
    invariant every k in 0..filled {
      ledger.contents[@bays[index].crates[waiting.size + k]]
        == heap[k * crate_size..min((k + 1) * crate_size, heap.size)]
    }

    invariant every later in filled * crate_size..heap.size {
      @post_of(heap[later], ledger) == :heap(index)
    }

    invariant every tin, spot in ledger.spots {
      (spot.holder == (old ledger.spots)[tin].holder
          and @post_of(tin, ledger) == (old self).post_of(tin, old ledger))
        or ((old self).post_of(tin, old ledger) == :heap(index)
          and @post_of(tin, ledger) == :queued(index))
    }

    invariant every holder, post in old @posts { post == :spare or @posts.get(holder) == post }

    tins = heap[filled * crate_size..min((filled + 1) * crate_size, heap.size)]
    @pack(index, tins, edit ledger)
  }

  edit queue = @bays[index].crates
  loaded = queue[..min(most, queue.size)].list()
  queue.remove_range(0, loaded.size)
  @posts = proof_only(posted(@posts, loaded, :bound(@bays[index].to else 0)))
  loaded
}

// A few tins that couldn't leave now anyway can wait for enough to fill a crate.
fn crates_to_fill(loose: Size, waiting: Size, most: Size) -> Size {
  full = loose / crate_size
  if waiting + full >= most { full } else { loose.ceil_div(crate_size) }
}

// Tins with the same mark share every stage up to the place that has that mark, and tins with
// neighboring marks share most of them. So packing in that order keeps crates shut for longest.
pub fn Yards.packing_order(self, index: Int, lids: Lids, ledger: Ledger) -> List<Tin> {
  require 0 <= index < @bays.size
  proved require @accounts_for(ledger)

  spec site = @bays[index].at
  claim is_permutation(result, ledger.contents[@bays[index].heap])

  // Tins that agree in the sorter's mark stay as they lay, whatever else is true of them.
  claim every later, b in result {
    every earlier in 0..later {
      a = result[earlier]
      @mark_read(site, a, lids) < @mark_read(site, b, lids)
        or (@mark_read(site, a, lids) == @mark_read(site, b, lids)
          and ledger.spots[a].slot < ledger.spots[b].slot)
    }
  }

  sorter = @sorter(@bays[index].at)
  ledger.contents[@bays[index].heap].sorted_by(
    tin => sorter.mark_on(lids.marks(tin, @hierarchy)) else -1
  )
}

// Puts these tins in an empty crate, at the back of a bay's queue.
fn Yards.pack(edit self, index: Int, tins: [Tin], edit ledger: Ledger) {
  require 0 <= index < @bays.size
  proved require @accounts_for(ledger) and are_distinct(tins)
  claim @bays[index].crates.last() is some(crate)
    and @bays[index].crates == (old @bays)[index].crates + [crate]
    and ledger.contents[crate] == tins
  claim @accounts_for(ledger) and identical(@hierarchy, old @hierarchy)
  claim every holder: Holder { @post_outside(holder) == old @post_outside(holder) }
  claim ledger.spots.size == old ledger.spots.size
  claim every tin, spot in ledger.spots {
    if tins.has(tin) {
      @post_of(tin, ledger) == :queued(index)
    } else {
      spot.holder == (old ledger.spots)[tin].holder
        and @post_of(tin, ledger) == (old self).post_of(tin, old ledger)
    }
  }

  claim every holder, post in old @posts { post == :spare or @posts.get(holder) == post }
  claim if every tin in tins { (old self).post_of(tin, old ledger) == :heap(index) } {
    (old self).keeps_shut(old ledger, ledger)
  }

  crate = @empty_crates.pop() else ledger.add_holder()
  @bays[index].crates.push(crate)
  @posts = proof_only(
    if crate < @posts.size {
      posted(@posts, [crate], :queued(index))
    } else {
      @posts + [Post.queued(index)]
    }
  )
  for done, tin in tins {
    invariant @accounts_for(ledger) and ledger.spots.size == old ledger.spots.size
    invariant every other, spot in ledger.spots {
      spot.holder == if tins[..done].has(other) { crate } else { (old ledger.spots)[other].holder }
    }

    invariant ledger.contents[crate] == tins[..done]

    ledger.move(tin, crate)
  }
}
