// The one tin that the user is following.
import shading { Vec2 }
import ./layout { Layout }
import ./ledger { Spot, Tin }
import ./routing
import ./sorting { Site }
import ./stowage
import ./traffic { Traffic }

// `at` is just where the GPU draws the tin, since both catch up by the same formula. `scale` is
// that of its holder.
pub type Follower {
  pub readonly tin: Tin,
  pub readonly at: Vec2,
  pub readonly scale: F32,
  spot: Spot,
  lag: Vec2 = Vec2.zero(),
}

pub fn Follower.new(tin: Tin, traffic: Traffic, layout: Layout) -> Follower {
  spot = traffic.ledger.spots[tin]
  Follower {
    tin,
    at: layout.position_of(tin, traffic),
    scale: layout.stands[spot.holder].scale,
    spot,
  }
}

// Of the tins on bicycles, one with the most stages ahead of it, which has just set off.
pub fn most_interesting(traffic: Traffic) -> Tin {
  riding = traffic.trips
    .filter(trip => trip.carrier == :bicycle)
    .map(trip => traffic.ledger.contents[trip.crates[0]][0])
  riding.reversed().max_by(tin => sites_ahead(tin, traffic).size) else 0
}

pub fn Follower.update(edit self, traffic: Traffic, layout: Layout, seconds: F32) {
  (spot, target) = (traffic.ledger.spots[@tin], layout.position_of(@tin, traffic))
  if spot != @spot { @lag = @at - target }
  @spot = spot
  @scale = layout.stands[spot.holder].scale
  @lag = stowage.catch_up(@lag, @tin, stowage.lag_left(@tin, seconds))
  @at = target + @lag
}

// The rest of a tin's route, from the site that it's at or is coming to.
pub fn sites_ahead(tin: Tin, traffic: Traffic) -> List<Site> {
  next = match traffic.whereabouts(tin) {
    :indoors(site) | :waiting(site, _) | :riding(_, site) => site
  }

  routing.route(traffic.yards.hierarchy, next, traffic.lids.goal(tin).door)
}
