// Where the tins are, and the proof that none is out of sight.
part of traffic

// How many tins are in each sort of place.
pub data Census { at_home: Int = 0, on_the_way: Int = 0, at_desks: Int = 0, cut_off: Int = 0 }

pub spec fn Census.total(self) -> Int { @at_home + @on_the_way + @at_desks + @cut_off }

// The holders that are drawn and counted: those at the doors, in the bays and on the carriers.
pub spec fn Traffic.holders_in_sight(self) -> [Holder] {
  @doorsteps.flat_map(doorstep => doorstep.holders())
    + @yards.bays.flat_map(bay => bay.holders())
    + @trips.flat_map(trip => trip.crates)
}

// Whatever holds a tin is at just one door, in just one bay, or on just one carrier.
pub proof fn every_tin_is_in_sight(traffic: Traffic, tin: Tin) {
  require 0 <= tin < traffic.ledger.spots.size

  spec holder = traffic.ledger.spots[tin].holder
  claim traffic.holders_in_sight().count_of(holder) == 1

  listed_at_most_once(traffic.doorsteps, doorstep => doorstep.holders(), holder)
  listed_at_most_once(traffic.yards.bays, bay => bay.holders(), holder)
  listed_at_most_once(traffic.trips, trip => trip.crates, holder)
}

proof fn listed_at_most_once<T: Exact>(owners: [T], holders_of: fn(T) -> [Holder], holder: Holder) {
  require every owner in owners { are_distinct(holders_of(owner)) }
  require every later, owner in owners {
    every earlier in 0..later {
      not (holders_of(owner).has(holder) and holders_of(owners[earlier]).has(holder))
    }
  }

  claim owners.flat_map(holders_of).count_of(holder)
    == if any owner in owners { holders_of(owner).has(holder) } { 1 } else { 0 }

  if owners.last() is some(last) {
    listed_at_most_once(owners[..owners.size - 1], holders_of, holder)
    counted_at_most_once(holders_of(last), holder)
  }
}

proof fn counted_at_most_once(holders: [Holder], holder: Holder) {
  require are_distinct(holders)
  claim holders.count_of(holder) == if holders.has(holder) { 1 } else { 0 }

  if holders.size > 0 { counted_at_most_once(holders[..holders.size - 1], holder) }
}

pub fn Traffic.census(self) -> Census {
  claim result.total() == @ledger.spots.size

  prove every tin, spot in @ledger.spots { @holders_in_sight().count_of(spot.holder) == 1 } by {
    every_tin_is_in_sight(self, tin)
  }

  proof ledger.counts_every_tin(@ledger, @holders_in_sight())
  var census = Census {}
  for done, doorstep in @doorsteps {
    invariant census.total() == @ledger.count_in(@doorsteps[..done].flat_map(it => it.holders()))

    count = doorstep.tin_count(@ledger)
    if doorstep.kind == :lane { census.at_home += count } else { census.at_desks += count }
  }

  spec indoors = census.total()
  for done, bay in @yards.bays {
    invariant census.total()
      == indoors + @ledger.count_in(@yards.bays[..done].flat_map(it => it.holders()))

    count = bay.tin_count(@ledger)
    if bay.to is none { census.cut_off += count } else { census.on_the_way += count }
  }

  spec standing = census.total()
  for done, trip in @trips {
    invariant census.total()
      == standing + @ledger.count_in(@trips[..done].flat_map(it => it.crates))

    census.on_the_way += trip.crates.sum(crate => @ledger.contents[crate].size)
  }

  census
}

// A tin that's waiting with nowhere to go `to` is cut off.
pub type Whereabouts =
  | indoors(door: Site)
  | waiting(at: Site, to: Site?)
  | riding(Carrier, to: Site)

pub fn Traffic.whereabouts(self, tin: Tin) -> Whereabouts {
  require 0 <= tin < @ledger.spots.size
  claim never panics
  claim match result {
    :indoors(door) => @site_of(tin) == door and @lids.door_shown(tin) == door
    :waiting(at, to) => @site_of(tin) == at and to == @yards.next_site(at, tin, @lids)
    :riding(_, to) => @site_of(tin) == to
  }

  holder = @ledger.spots[tin].holder
  for trip in @trips {
    if trip.crates.has(holder) { return :riding(trip.carrier, to: trip.to) }
  }

  for bay in @yards.bays {
    if bay.heap == holder or bay.crates.has(holder) { return :waiting(at: bay.at, to: bay.to) }
  }

  doorstep = @doorsteps.first_where(step => step.has(holder))
  :indoors(door: doorstep?.site else panic("a tin is in a holder that nobody has"))
}
