// The hierarchy of sorting places and doors, and the marks that it gives them. It's one tree if
// the city is all linked up, and otherwise one for each piece.
import ./sorting { Mark, Site, Sorter }

// A site's code is the marks on the way down to it, so a site at the top has none. The code of a
// door is what's painted on the lids that are going there.
pub data Node { parent: Site? = none, code: List<Mark> = [], sorter: Sorter = Sorter {} }

pub fn Node.tier(self) -> Size { @code.size }

// The site's own mark, which is the last of its code.
pub fn Node.mark(self) -> Mark? { @code.last() }

// `marks_used` counts the marks that have been given out in each tier.
pub type Hierarchy { pub readonly nodes: List<Node>, marks_used: Map<Int, Int> = Map() }
  // A sorter reads the mark of the tier below his own.
  claim every node in @nodes { node.sorter.position == node.tier() }
  // A site's code is its parent's and one more mark, which its parent's sorter knows.
  claim every site in 0..@nodes.size { hangs_from_parent(@nodes, site) }
  // A sorter knows no marks but those of his own branches.
  claim every site, node in @nodes {
    every mark, branch in node.sorter.branches {
      0 <= branch < @nodes.size and @nodes[branch].parent == site and @nodes[branch].mark() == mark
    }
  }
  // No mark is used twice in a tier, even in different trees. That's why one mark is enough.
  claim every site, node in @nodes {
    every other_site, other in @nodes {
      site == other_site
        or node.tier() == 0
        or node.tier() != other.tier()
        or node.mark() != other.mark()
    }
  }
  claim every node in @nodes {
    if node.mark() is some(mark) { mark < (@marks_used.get(node.tier()) else 0) }
  }

spec fn hangs_from_parent(nodes: [Node], site: Site) -> Bool {
  node = nodes[site]
  parent = node.parent else return node.tier() == 0
  mark = node.mark() else return false
  0 <= parent < nodes.size
    and node.code == nodes[parent].code + [mark]
    and nodes[parent].sorter.branches.get(mark) == site
}

// Every site starts out alone.
pub fn Hierarchy.new(site_count: Size) -> Hierarchy {
  Hierarchy { nodes: List.filled(site_count, Node {}) }
}

// Hangs a site that's still alone from `parent`, and gives it the next mark of its tier.
pub fn Hierarchy.attach(edit self, site: Site, parent: Site) {
  require 0 <= site < @nodes.size and 0 <= parent < @nodes.size and site != parent
  require @nodes[site].parent is none and @nodes[site].sorter.branches.is_empty()
  claim @nodes.size == old @nodes.size and @nodes[site].parent == parent

  tier = @nodes[parent].tier() + 1
  mark = @marks_used.get(tier) else 0
  code = @nodes[parent].code + [mark]
  @marks_used[tier] = mark + 1
  @nodes[site] = Node { parent, code, sorter: Sorter { position: tier } }
  @nodes[parent].sorter.branches[mark] = site
}

// Where the sorter at `site` sends a lid. It's none if that's up and there's nothing above him.
pub fn Hierarchy.next_site(self, site: Site, lid: [Mark]) -> Site? {
  require 0 <= site < @nodes.size
  claim terminates

  node = @nodes[site]
  match node.sorter.way_for(lid) {
    :up => node.parent
    :down(branch) => branch
  }
}
