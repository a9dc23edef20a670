// Builds the hierarchy for a network. Whatever it chooses, a Hierarchy keeps its own rules.
import ./hierarchy { Hierarchy }
import ./network { Network, bicycle_range, nearest_place }
import ./sorting { Site }

// Each stage costs this many ticks on top of the ride, for waiting and for sorting.
const stage_ticks = 50

// How a place is reached from a hub.
data Reach { parent: Site?, tier: Int, ticks: Int }

type Tree = Map<Site, Reach>

pub fn hierarchy_for(network: Network) -> Hierarchy {
  require network.links_only_places()
  claim result.nodes.size == network.site_count()

  // Nothing hangs from a door, so no tin is sent to one on its way to somewhere else.
  claim hangs_from_places(result, network)

  served_by =
    network.doors.map(door => nearest_place(network.places, door.at, within: bicycle_range))
  servers = Set.of(served_by.filter_map(server => server))

  var hierarchy = Hierarchy(network.site_count()), attached = List<Site>()
  for place in 0..network.places.size {
    invariant hierarchy.nodes.size == network.site_count() and hangs_from_places(hierarchy, network)

    // The doors will hang from these.
    invariant every site in attached { not network.is_door(site) }

    if attached.has(place) { continue }
    hub = best_hub(network, servers, place)
    attach_branches(edit hierarchy, network, grow(network, hub), hub, edit attached)
  }

  attach_doors(edit hierarchy, network, attached, served_by)
  hierarchy
}

// Every site's parent is a sorting place.
pub spec fn hangs_from_places(hierarchy: Hierarchy, network: Network) -> Bool {
  every node in hierarchy.nodes {
    if node.parent is some(parent) { not network.is_door(parent) }
  }
}

// Tries each place that's linked to this one as the hub. The `servers` are those that have doors.
fn best_hub(network: Network, servers: Set<Site>, place: Site) -> Site {
  claim if network.links_only_places() and not network.is_door(place) {
    not network.is_door(result)
  }

  hub = grow(network, place)
    .keys()
    .sorted()
    .min_by(candidate => cost(grow(network, candidate), servers))
  hub else panic("a place is always in its own tree")
}

// The best tree gives the lids the shortest codes, and then has the fewest tiers, and then the
// quickest journeys.
fn cost(tree: Tree, servers: Set<Site>) -> (Int, Int, Int) {
  lowest_server = servers.keys().filter_map(place => tree.get(place)?.tier).max() else 0
  reaches = tree.values()
  (lowest_server, reaches.map(reach => reach.tier).max() else 0, reaches.sum(reach => reach.ticks))
}

// The quickest ways out from a hub. A link that closes a loop is left spare.
fn grow(network: Network, hub: Site) -> Tree {
  claim if network.links_only_places() {
    every site, _ in result { site == hub or not network.is_door(site) }
  }

  var tree = Tree()
  tree[hub] = Reach { parent: none, tier: 0, ticks: 0 }
  while next_branch(network, tree) is some((place, reach)) { tree[place] = reach }
  tree
}

// The user's own links come before any others, so that drawing one makes a difference.
fn next_branch(network: Network, tree: Tree) -> (Site, Reach)? {
  claim if network.links_only_places() and result is some((place, _)) { not network.is_door(place) }

  var best: (Site, Reach)? = none, best_rank = (true, Int.max_value())
  for link in network.links {
    (parent, place) = if tree.has(link.from) { (link.from, link.to) } else { (link.to, link.from) }
    above = tree.get(parent) else continue
    if tree.has(place) { continue }

    ticks = above.ticks + stage_ticks + network.travel_ticks(parent, place)
    rank = (not link.is_drawn, ticks)
    if rank < best_rank {
      best = (place, Reach { parent, tier: above.tier + 1, ticks })
      best_rank = rank
    }
  }

  best
}

// Going depth first gives neighboring marks to places whose routes have the most in common.
fn attach_branches(
  edit hierarchy: Hierarchy,
  network: Network,
  tree: Tree,
  parent: Site,
  edit attached: List<Site>,
) {
  proved require not network.is_door(parent) and every site, _ in tree { not network.is_door(site) }
  proved require hangs_from_places(hierarchy, network)
    and every site in attached { not network.is_door(site) }
  claim hierarchy.nodes.size == old hierarchy.nodes.size and hangs_from_places(hierarchy, network)
  claim every site in attached { not network.is_door(site) }

  attached.push(parent)
  for place in tree.keys().sorted() {
    if tree.get(place)?.parent != parent { continue }
    hierarchy.attach(place, parent)
    attach_branches(edit hierarchy, network, tree, place, edit attached)
  }
}

// Doors come last, which leaves the first marks of each tier for the places.
fn attach_doors(edit hierarchy: Hierarchy, network: Network, places: [Site], served_by: [Site?]) {
  proved require hangs_from_places(hierarchy, network)
    and every site in places { not network.is_door(site) }
  claim hierarchy.nodes.size == old hierarchy.nodes.size and hangs_from_places(hierarchy, network)

  for place in places {
    for index, server in served_by {
      if server == place { hierarchy.attach(network.places.size + index, place) }
    }
  }
}
