import ./mumbai

fn flood_on(day: Int, hour: Int, minute: Int) -> Flood? {
  flood_at(clock.on_day(day, hour, minute))
}

test "a flood comes every second day, and lasts an hour and a half" {
  expect flood_on(1, 10, 0) is none and flood_on(3, 10, 0) is none
  expect flood_on(2, 9, 19) is none and flood_on(2, 10, 50) is none
  expect flood_on(2, 9, 20)?.spot == :hindmata and flood_on(2, 10, 49)?.spot == :hindmata
  expect flood_on(4, 10, 0)?.spot == :milan and flood_on(10, 10, 0)?.spot == :hindmata
}

test "each low spot lies on just one of the first links" {
  plan = mumbai.first_plan
  for spot in LowSpot.all {
    expect plan.links.count(link => Flood { spot, start: 0, end: 1 }.closes(link, plan)) == 1
  }
}
