import ./city
import ./mumbai { District }
import ./planner

test "each office district has a color of its own, which its offices share" {
  built = city.build().network
  hierarchy = planner.plan(built)
  paints = for_sites(built, hierarchy)
  districts = District.all.filter(district => district.doors == :office)
  expect districts.map(district => paints[Int(district)]).sorted() == rainbow.sorted()
  expect paints[Int(District.dadar)] == unpainted

  last_office = built.site_count() - 1
  expect paints[last_office]
    == paints[hierarchy.nodes[last_office].parent else panic("it's served")]
}
