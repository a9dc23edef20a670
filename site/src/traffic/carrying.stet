// When the carriers set off, and what happens as they arrive.
part of traffic

// The lids, the hierarchy and the time are as they were.
spec fn Traffic.has_settings_of(self, before: Traffic) -> Bool {
  identical(@lids, before.lids)
    and identical(@yards.hierarchy, before.yards.hierarchy)
    and @tick == before.tick
    and @network.places.size == before.network.places.size
}

// Nothing has happened, but that waiting tins have set off for their next sites, on carriers that
// won't arrive in this tick.
spec fn Traffic.has_only_sent_off(self, before: Traffic) -> Bool {
  @has_settings_of(before)
    and before.yards.keeps_shut(before.ledger, @ledger)
    and (every crate: Crate { not before.yards.is_packed(crate) or @yards.is_packed(crate) })
    and (every tin in 0..@ledger.spots.size {
      before.site_of(tin) is some(site)
        and (@site_of(tin) == site
          or (@yards.post_of(tin, @ledger) is some(:bound(to))
            and @yards.next_site(site, tin, @lids) == to))
    })
    and @trips.size >= before.trips.size
    and every index, trip in @trips {
      if index < before.trips.size {
        identical(trip, before.trips[index])
      } else {
        trip.end > @tick + 1
      }
    }
}

fn Traffic.send_carriers(edit self) {
  claim @has_only_sent_off(old self)

  for index in 0..@departures.size {
    invariant @has_only_sent_off(old self)

    @serve_bay(index)
  }
}

// Sends a carrier from this bay, if one is due.
fn Traffic.serve_bay(edit self, index: Int) {
  claim @has_only_sent_off(old self)
  claim every tin in 0..@ledger.spots.size {
    if old @yards.post_of(tin, @ledger) is some(:bound(to)) {
      @yards.post_of(tin, @ledger) == :bound(to)
    }
  }

  // A carrier starts from the yard where its tins were waiting.
  claim every trip in @trips[old @trips.size..] {
    trip.from == @yards.bays[index].at and trip.to == @yards.bays[index].to
  }

  waiting = @yards.bays[index].tin_count(@ledger)
  if waiting == 0 { return }

  from = @yards.bays[index].at
  to = @yards.bays[index].to else return
  proof sends_only_its_own(self, index)
  carrier = @network.carrier(from, to)
  edit departures = @departures[index]
  departures.waited += 1
  is_due = waiting >= carrier.crates * crate_size or departures.waited >= carrier.patience
  if not is_due or @tick - departures.last < carrier.headway { return }

  departures = Departures { last: @tick }
  crates = @yards.load(index, carrier.crates, @lids, edit @ledger)
  end = @tick + loading_ticks + @network.travel_ticks(from, to)
  @trips.push(Trip { from, to, carrier, crates, start: @tick, end })
}

// The tins that wait to go to a door are all that door's own.
proof fn sends_only_its_own(traffic: Traffic, index: Int) {
  require 0 <= index < traffic.yards.bays.size

  spec bay = traffic.yards.bays[index]
  claim every tin in 0..traffic.ledger.spots.size {
    if traffic.yards.bay_of(tin, traffic.ledger) == index
        and bay.to is some(to)
        and traffic.network.is_door(to) {
      traffic.lids.door_shown(tin) == to
    }
  }

  spec hierarchy = traffic.yards.hierarchy
  if bay.to is some(door) and traffic.network.is_door(door) {
    prove every goal in 0..hierarchy.nodes.size {
      if hierarchy.next_site(bay.at, hierarchy.nodes[goal].code) == door { goal == door }
    } by {
      routing.no_wrong_door(hierarchy, bay.at, goal, door)
    }
  }
}

// A crate is as it was, unless it has come to the end of its trip, at a door or where its tins
// part.
spec fn Traffic.has_kept_or_unloaded(self, crate: Crate, before: Traffic) -> Bool {
  tins = before.ledger.contents.get(crate) else return false
  if @yards.is_packed(crate) { return @ledger.contents.get(crate) == tins }
  any trip in before.trips {
    trip.crates.has(crate)
      and trip.end <= @tick
      and (@network.is_door(trip.to) or @yards.do_part(tins, trip.to, @lids))
  }
}

fn Traffic.end_trips(edit self) {
  claim @has_settings_of(old self)
  claim every tin in 0..@ledger.spots.size { @site_of(tin) == old @site_of(tin) }
  claim every crate: Crate {
    if old @yards.is_packed(crate) { @has_kept_or_unloaded(crate, old self) }
  }

  var index = 0
  while index < @trips.size {
    invariant @has_settings_of(old self)
    invariant every tin in 0..@ledger.spots.size { @site_of(tin) == old @site_of(tin) }
    invariant every trip in @trips {
      any first in old @trips { identical(trip, first) }
    }

    invariant every crate: Crate {
      if old @yards.is_packed(crate) { @has_kept_or_unloaded(crate, old self) }
    }

    if @trips[index].end <= @tick { @end_trip(index) } else { index += 1 }
  }
}

// Unloads a carrier that has arrived.
fn Traffic.end_trip(edit self, index: Int) {
  require 0 <= index < @trips.size

  spec ending = (old @trips)[index]
  claim @has_settings_of(old self)
  claim every tin in 0..@ledger.spots.size { @site_of(tin) == old @site_of(tin) }
  claim identical(@trips, (old @trips)[..index] + (old @trips)[index + 1..])
  claim @yards.keeps_shut(old @ledger, @ledger)
  claim every holder, post in old @yards.posts {
    ending.crates.has(holder) or @yards.posts.get(holder) == post
  }

  claim every crate in ending.crates {
    if @network.is_door(ending.to) {
      @yards.posts[crate] == :spare
    } else {
      @yards.has_passed_or_opened(crate, ending.to, @lids, old @ledger)
    }
  }

  trip = @trips.remove(index)
  for done, crate in trip.crates {
    invariant @yards.accounts_for(@ledger)
    invariant every holder: Holder {
      @yards.post_outside(holder)
        == if trip.crates[..done].has(holder) { none } else { (old @yards).post_outside(holder) }
    }

    invariant every tin, was in old @ledger.spots {
      if not trip.crates[..done].has(was.holder) {
        @ledger.spots[tin].holder == was.holder
          and @yards.post_of(tin, @ledger) == old @yards.post_of(tin, @ledger)
      } else if @network.is_door(trip.to) {
        @doorsteps.get(trip.to - @network.places.size)?.delivered == @ledger.spots[tin].holder
      } else {
        @yards.has_sorted(tin, trip.to, @lids, @ledger)
      }
    }

    invariant @yards.keeps_shut(old @ledger, @ledger)
    invariant every holder, post in old @yards.posts {
      trip.crates[..done].has(holder) or @yards.posts.get(holder) == post
    }

    invariant every unloaded in trip.crates[..done] {
      if @network.is_door(trip.to) {
        @yards.posts[unloaded] == :spare
      } else {
        @yards.has_passed_or_opened(unloaded, trip.to, @lids, old @ledger)
      }
    }

    if not @network.is_door(trip.to) {
      is_opened = @yards.sort_crate(trip.to, crate, @lids, edit @ledger)
      if is_opened { @score.opened += 1 } else { @score.passed += 1 }
      continue
    }

    doorstep = @doorsteps[trip.to - @network.places.size]
    if doorstep.kind == :office {
      @morning.hand_in(@ledger.contents[crate], @lids.turned_at, @tick)
    }

    doorstep.hand_in(crate, @lids, edit @ledger)
    @yards.take_back(crate, @ledger)
  }
}
