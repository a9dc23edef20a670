// When the carriers set off, and what happens as they arrive.
part of traffic

// Sends a carrier from this bay, if one is due.
fn Traffic.serve_bay(edit self, index: Int) {
  claim identical(@lids, old @lids) and identical(@yards.hierarchy, old @yards.hierarchy)
  claim every tin in 0..@ledger.spots.size {
    (@site_of(tin) == old @site_of(tin)
        and @yards.bay_of(tin, @ledger) == old @yards.bay_of(tin, @ledger))
      or (old @yards.bay_of(tin, @ledger) == index
        and @yards.bay_of(tin, @ledger) is none
        and @site_of(tin) == (old @yards).bays[index].to)
  }

  claim (old @yards).keeps_shut(old @ledger, @ledger)
    and @tick == old @tick
    and @network.places.size == old @network.places.size
  claim every crate, post in old @yards.posts {
    if post is :queued(_) | :bound(_) { @yards.posts.get(crate) is some(:queued(_) | :bound(_)) }
  }

  claim @trips.size >= old @trips.size and every k, trip in @trips {
    if k < old @trips.size { trip == (old @trips)[k] } else { trip.end > @tick + 1 }
  }

  waiting = @yards.bays[index].tin_count(@ledger)
  if waiting == 0 { return }

  from = @yards.bays[index].at
  to = @yards.bays[index].to else return
  proof sends_only_its_own(self, index)
  carrier = @network.carrier(from, to)
  edit departures = @departures[index]
  departures.waited += 1
  is_due = waiting >= carrier.crates * crate_size or departures.waited >= carrier.patience
  if not is_due or @tick - departures.last < carrier.headway { return }

  departures = Departures { last: @tick }
  crates = @yards.load(index, carrier.crates, @lids, edit @ledger)
  end = @tick + loading_ticks + @network.travel_ticks(from, to)
  @trips.push(Trip { from, to, carrier, crates, start: @tick, end })
}

// The tins that wait to go to a door are all that door's own.
proof fn sends_only_its_own(traffic: Traffic, index: Int) {
  require 0 <= index < traffic.yards.bays.size

  spec bay = traffic.yards.bays[index]
  claim every tin in 0..traffic.ledger.spots.size {
    if traffic.yards.bay_of(tin, traffic.ledger) == index
        and bay.to is some(to)
        and traffic.network.is_door(to) {
      traffic.lids.door_shown(tin) == to
    }
  }

  spec hierarchy = traffic.yards.hierarchy
  if bay.to is some(door) and traffic.network.is_door(door) {
    prove every goal in 0..hierarchy.nodes.size {
      if hierarchy.next_site(bay.at, hierarchy.nodes[goal].code) == door { goal == door }
    } by {
      routing.no_wrong_door(hierarchy, bay.at, goal, door)
    }
  }
}

// Unloads a carrier that has arrived.
fn Traffic.end_trip(edit self, index: Int) {
  require 0 <= index < @trips.size
  claim identical(@lids, old @lids) and identical(@yards.hierarchy, old @yards.hierarchy)
  claim every tin in 0..@ledger.spots.size { @site_of(tin) == old @site_of(tin) }
  spec ending = (old @trips)[index]
  claim @tick == old @tick and @network.places.size == old @network.places.size
  claim @trips == (old @trips)[..index] + (old @trips)[index + 1..]
  claim @yards.keeps_shut(old @ledger, @ledger)
  claim every holder, post in old @yards.posts {
    ending.crates.has(holder) or @yards.posts.get(holder) == post
  }

  claim every crate in ending.crates {
    if @network.is_door(ending.to) {
      @yards.posts[crate] == :spare
    } else {
      @yards.has_passed_or_opened(crate, ending.to, @lids, old @ledger)
    }
  }

  trip = @trips.remove(index)
  for done, crate in trip.crates {
    invariant @yards.accounts_for(@ledger)
    invariant every holder: Holder {
      @yards.post_outside(holder)
        == if trip.crates[..done].has(holder) { none } else { (old @yards).post_outside(holder) }
    }

    invariant every tin, was in old @ledger.spots {
      if not trip.crates[..done].has(was.holder) {
        @ledger.spots[tin].holder == was.holder
          and @yards.post_of(tin, @ledger) == old @yards.post_of(tin, @ledger)
      } else if @network.is_door(trip.to) {
        @doorsteps.get(trip.to - @network.places.size)?.delivered == @ledger.spots[tin].holder
      } else {
        @yards.has_sorted(tin, trip.to, @lids, @ledger)
      }
    }

    invariant @yards.keeps_shut(old @ledger, @ledger)
    invariant every holder, post in old @yards.posts {
      trip.crates[..done].has(holder) or @yards.posts.get(holder) == post
    }

    invariant every unloaded in trip.crates[..done] {
      if @network.is_door(trip.to) {
        @yards.posts[unloaded] == :spare
      } else {
        @yards.has_passed_or_opened(unloaded, trip.to, @lids, old @ledger)
      }
    }

    if not @network.is_door(trip.to) {
      is_opened = @yards.sort_crate(trip.to, crate, @lids, edit @ledger)
      if is_opened { @score.opened += 1 } else { @score.passed += 1 }
      continue
    }

    doorstep = @doorsteps[trip.to - @network.places.size]
    if doorstep.kind == :office { @score.add_lunches(@ledger.contents[crate].size, @tick) }
    doorstep.hand_in(crate, @lids, edit @ledger)
    @yards.take_back(crate, @ledger)
  }
}

fn Score.add_lunches(edit self, count: Int, tick: Int) {
  is_on_time = clock.lunches_packed < clock.time_of_day(tick) <= clock.lunchtime
  if is_on_time { @on_time += count } else { @late += count }
}
