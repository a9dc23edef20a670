// The color of each sorting place that serves offices, which is painted on the lids bound for them.
import ./hierarchy { Hierarchy }
import ./network { Network }

pub const rainbow: List<u32> = [
  0xff4f5e, 0xff8238, 0xffb52e, 0xffe95c, 0xb4e63a, 0x45d962, 0x1fd9b0, 0x45d6ff, 0x3a8cff,
  0x8378ff, 0xbb62ff, 0xf255e8, 0xff8fb8,
]

// A place with no offices has no color of its own, and nor does an office that no place serves.
pub const unpainted: u32 = 0xcfc8bd

// A color for each site, as 0xrrggbb. The rainbow is shared out in the order of the places' codes,
// so each branch gets a family of hues, and each sorting narrows the range in a crate.
pub fn for_sites(network: Network, hierarchy: Hierarchy) -> List<u32> {
  offices = List
    .filled_by(network.doors.size, index => network.places.size + index)
    .filter(door => network.door(door).kind == :office)
  var servers = Set.of(offices.filter_map(door => hierarchy.nodes[door].parent)).keys()
  servers.sort_by(place => (hierarchy.nodes[place].code[..], place))

  var paints = List.filled(network.site_count(), unpainted)
  for rank, place in servers { paints[place] = rainbow[rank * rainbow.size / servers.size] }
  for door in offices {
    if hierarchy.nodes[door].parent is some(place) { paints[door] = paints[place] }
  }

  paints
}
