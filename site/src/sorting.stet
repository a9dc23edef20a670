// What a sorter knows, and all that he decides. Nothing here can see a tin, an address or the map.

// A sorting place or a door, by its position in the city's list of them.
pub type Site = Int

// Marks are numbered afresh in each tier of the hierarchy, which keeps them small.
pub type Mark = Int

// A tin goes down one of a place's branches, or else up toward the hub.
pub type Way = up | down(Site)

// A sorter looks at one position on each lid, and knows the marks of his own branches.
pub data Sorter { position: Size = 0, branches: Map<Mark, Site> = Map() }

// This is none if the lid's code ends before the sorter's position.
pub fn Sorter.mark_on(self, lid: [Mark]) -> Mark? { lid.get(@position) }

pub fn Sorter.way_for(self, lid: [Mark]) -> Way {
  mark = @mark_on(lid) else return :up
  branch = @branches.get(mark) else return :up
  :down(branch)
}

// Whatever else is painted on two lids, they go the same way if they agree in that one mark.
pub proof fn reads_just_one_mark(sorter: Sorter, lid: [Mark], other: [Mark]) {
  claim if lid.get(sorter.position) == other.get(sorter.position) {
    sorter.way_for(lid) == sorter.way_for(other)
  }
}

// A crate has an open top, so its lids can be read without unpacking it. This is the way that all
// of them go, or none if they part here and the crate has to be opened.
pub fn Sorter.way_for_crate(self, lids: [[Mark]]) -> Way? {
  require not lids.is_empty()
  claim (result is none) == (any a in lids {
    any b in lids { @way_for(a) != @way_for(b) }
  })

  claim if result is some(way) {
    every lid in lids { @way_for(lid) == way }
  }

  way = @way_for(lids[0])
  if lids.all(lid => @way_for(lid) == way) { way } else { none }
}
