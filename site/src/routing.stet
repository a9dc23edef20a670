// Why a few marks can replace an address: the route that the sorters make between them, each
// reading his one mark, and the proof that it leads to the right door and back.
import ./hierarchy { Hierarchy }
import ./sorting { Site }

// The sites that a tin visits on its way to `goal`, starting with `from`.
pub fn route(hierarchy: Hierarchy, from: Site, goal: Site) -> List<Site> {
  require has(hierarchy, from) and has(hierarchy, goal)
  claim terminates
  claim result.first() == from

  // Each stage is the one that a sorter chooses, which is the one that the traffic takes.
  claim every stage in 1..result.size {
    has(hierarchy, result[stage - 1])
      and hierarchy.next_site(result[stage - 1], hierarchy.nodes[goal].code) == result[stage]
  }

  // It arrives, or else it's cut off and waits at the top of its own tree.
  claim result.last()
    == (if top(hierarchy, from) == top(hierarchy, goal) { goal } else { top(hierarchy, from) })

  // It never takes more stages than the two codes have marks.
  claim result.size - 1 <= tier(hierarchy, from) + tier(hierarchy, goal)

  // Once its lid shows the way home, each sorter sends it back to where it came from.
  claim every stage in 1..result.size {
    has(hierarchy, result[stage])
      and hierarchy.next_site(result[stage], hierarchy.nodes[from].code) == result[stage - 1]
  }

  var visited: List<Site> = [from], site = from
  while site != goal {
    invariant has(hierarchy, site) and visited.first() == from and visited.last() == site
    invariant top(hierarchy, site) == top(hierarchy, from)
    invariant visited.size - 1 + stages_left(hierarchy, site, goal)
      <= tier(hierarchy, from) + tier(hierarchy, goal)

    // It climbs from `from` until its goal is below it, and never goes back down the way it came.
    invariant is_under(hierarchy, from, site) or is_under(hierarchy, goal, site)
    invariant every branch in 0..hierarchy.nodes.size {
      if hierarchy.nodes[branch].parent == site and is_under(hierarchy, goal, branch) {
        not is_under(hierarchy, from, branch)
      }
    }

    invariant every stage in 1..visited.size {
      has(hierarchy, visited[stage])
        and hierarchy.next_site(visited[stage], hierarchy.nodes[from].code) == visited[stage - 1]
    }

    invariant every stage in 1..visited.size {
      has(hierarchy, visited[stage - 1])
        and hierarchy.next_site(visited[stage - 1], hierarchy.nodes[goal].code) == visited[stage]
    }

    decreases stages_left(hierarchy, site, goal)

    proof one_mark_is_enough(hierarchy, site, goal)
    proof under_its_top(hierarchy, goal, site)
    next = hierarchy.next_site(site, hierarchy.nodes[goal].code) else break
    proof one_mark_is_enough(hierarchy, next, from)
    proof one_mark_is_enough(hierarchy, next, goal)
    proof one_mark_is_enough(hierarchy, site, from)
    visited.push(next)
    site = next
  }

  visited
}

// A door has no branches, so no sorter ever sends a tin down to a door that isn't its own.
pub proof fn no_wrong_door(hierarchy: Hierarchy, site: Site, goal: Site, door: Site) {
  require has(hierarchy, site) and has(hierarchy, goal) and has(hierarchy, door)
  require hierarchy.nodes[door].sorter.branches.is_empty()
  claim if hierarchy.nodes[site].sorter.way_for(hierarchy.nodes[goal].code) == :down(door) {
    door == goal
  }

  one_mark_is_enough(hierarchy, site, goal)
  one_mark_is_enough(hierarchy, door, goal)
}

// A sorter sends a lid down just when its goal is somewhere below him, and by the branch that it's
// under.
proof fn one_mark_is_enough(hierarchy: Hierarchy, site: Site, goal: Site) {
  require has(hierarchy, site) and has(hierarchy, goal)

  spec way = hierarchy.nodes[site].sorter.way_for(hierarchy.nodes[goal].code)
  claim (way == :up) == (goal == site or not is_under(hierarchy, goal, site))
  claim every branch in 0..hierarchy.nodes.size {
    (way == :down(branch))
      == (hierarchy.nodes[branch].parent == site and is_under(hierarchy, goal, branch))
  }

  decreases tier(hierarchy, goal)

  if hierarchy.nodes[goal].parent is some(parent) { one_mark_is_enough(hierarchy, site, parent) }
}

// A site is under the top of its tree, and under nothing in any other tree.
proof fn under_its_top(hierarchy: Hierarchy, site: Site, other: Site) {
  require has(hierarchy, site) and has(hierarchy, other)
  claim is_under(hierarchy, site, top(hierarchy, site))
  claim if is_under(hierarchy, site, other) { top(hierarchy, site) == top(hierarchy, other) }
  decreases tier(hierarchy, site)

  if hierarchy.nodes[site].parent is some(parent) { under_its_top(hierarchy, parent, other) }
}

fn has(hierarchy: Hierarchy, site: Site) -> Bool { 0 <= site < hierarchy.nodes.size }

spec fn tier(hierarchy: Hierarchy, site: Site) -> Int {
  require has(hierarchy, site)

  hierarchy.nodes[site].tier()
}

spec fn top(hierarchy: Hierarchy, site: Site) -> Site {
  require has(hierarchy, site)
  claim has(hierarchy, result)
  decreases tier(hierarchy, site)

  parent = hierarchy.nodes[site].parent else return site
  top(hierarchy, parent)
}

// A site counts as being under itself.
spec fn is_under(hierarchy: Hierarchy, site: Site, above: Site) -> Bool {
  require has(hierarchy, site) and has(hierarchy, above)
  claim if result {
    site == above or tier(hierarchy, site) > tier(hierarchy, above)
  }

  decreases tier(hierarchy, site)

  site == above
    or (hierarchy.nodes[site].parent is some(parent) and is_under(hierarchy, parent, above))
}

// The most stages that can be left: straight down, or else up to the top and then down.
spec fn stages_left(hierarchy: Hierarchy, site: Site, goal: Site) -> Int {
  require has(hierarchy, site) and has(hierarchy, goal)

  climb = if is_under(hierarchy, goal, site) {
    -tier(hierarchy, site)
  } else {
    tier(hierarchy, site)
  }

  climb + tier(hierarchy, goal)
}
