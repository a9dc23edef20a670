// The color of each office district, which its offices, their tins and their sorting places wear.
import colors { Color }
import ./city { City }
import ./hierarchy { Hierarchy }
import ./mumbai { District }
import ./sorting { Site }

// A district of kitchens has no color of its own, and nor does a place that serves no office.
pub const unpainted: u32 = 0xcfc8bd

// As 0xrrggbb. The rainbow runs in the order of the first map's codes, so there each branch has a
// family of hues, and each sorting narrows the range in a crate.
pub table of_district(district: District) -> u32 {
  :andheri    => 0xff4f5e
  :bkc        => 0xff8238
  :powai      => 0xffb52e
  :mahalaxmi  => 0xffe95c
  :worli      => 0xb4e63a
  :churchgate => 0x45d962
  :nariman    => 0x1fd9b0
  :colaba     => 0x45d6ff
  :byculla    => 0x3a8cff
  :sewri      => 0x8378ff
  :mazgaon    => 0xbb62ff
  :fort       => 0xf255e8
  :ballard    => 0xff8fb8
  else        => unpainted
}

// A paint as the page's styles take it.
pub fn css_color(paint: u32) -> Color {
  colors.rgb(u8.wrap(paint >> 16), u8.wrap(paint >> 8), u8.wrap(paint))
}

// The color of the district in which a place serves the most offices. A tie goes by the alphabet.
pub fn of_place(place: Site, city: City, hierarchy: Hierarchy) -> u32 {
  var served = List<District>()
  for index, district in city.districts {
    server = hierarchy.nodes[city.network.places.size + index].parent
    if server == place and district.doors == :office { served.push(district) }
  }

  leader = served.min_by(
    district => (-served.count(other => other == district), district.title.lower_ascii())
  )
  leader.map(of_district) else unpainted
}

// A color for each site. A door has that of the district where it stands, whoever serves it.
pub fn for_sites(city: City, hierarchy: Hierarchy) -> List<u32> {
  List.filled_by(city.network.places.size, place => of_place(place, city, hierarchy))
    + city.districts.map(of_district)
}
