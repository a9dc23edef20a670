import ./tree_builder

test "each office district has a color of its own, which its offices share" {
  built = city.build()
  hierarchy = tree_builder.hierarchy_for(built.network)
  paints = for_sites(built, hierarchy)
  districts = District.all.filter(district => district.doors == :office)
  colors = Set.of(districts.map(district => paints[Int(district)]))
  expect colors.size == 13 and not colors.has(unpainted)
  expect paints[Int(District.dadar)] == unpainted

  last_office = built.network.site_count() - 1
  expect paints[last_office]
    == paints[hierarchy.nodes[last_office].parent else panic("it's served")]
}

expect "{css_color(0x1fd9b0)}" == "#1fd9b0"
