import shading { vec2 }
import ./morning { counts }
import ./mumbai { District }
import ./report { Report }
import ./trial { Trial }
import ./visit { Visit }

fn Visit.entries(self) -> List<Entry> { Report(@world).entries }

fn times(tally: Tally) -> (Int?, Text?) {
  (tally.average_journey(), tally.last_arrival.map(clock.text))
}

test "lunches that are cut off are late on one day, and miss the next" {
  set_time_limit(2m)
  var visit = Visit()
  visit.cut_link(:fort, :ballard)
  visit.run_until(clock.on_day(1, 13, 0) - 1)
  expect visit.entries().is_empty() and Report(visit.world).tally.late == 0

  visit.run_until(clock.on_day(1, 13, 0))
  first = visit.entries()[0]
  expect (first.day, counts(first.tally), first.was_changed) == (1, (92_415, 7585, 0), true)

  visit.run_until(clock.on_day(2, 8, 20) - 1)
  expect Report(visit.world).tally == first.tally
  visit.run_until(clock.on_day(2, 8, 20))
  expect counts(Report(visit.world).tally) == (0, 0, 7600)

  visit.run_until(clock.on_day(2, 9, 0))
  visit.reset()
  visit.run_until(clock.on_day(3, 14, 0))
  [third, second, oldest] = visit.entries() else panic("three mornings have passed")
  expect oldest == first
  expect (counts(second.tally), second.was_changed) == ((92_400, 0, 7600), true)
  expect (counts(third.tally), third.was_changed) == ((100_000, 0, 0), false)
  expect times(third.tally) == (958, "12:39 pm")
}

test "the book has the last 14 mornings, and says which had a flood" {
  set_time_limit(5m)
  var visit = Visit(has_monsoon: true)
  visit.run_until(clock.on_day(6, 17, 0))
  entries = visit.entries()
  expect entries.map(entry => entry.day) == [6, 5, 4, 3, 2, 1]
  expect entries.filter(entry => entry.had_flood).map(entry => entry.day) == [4, 2]
  expect entries[4].tally.average_journey() is some(1140..=1170)
  expect entries[3].tally.average_journey() == 958

  visit.run_until(clock.on_day(15, 14, 0))
  expect visit.entries().map(entry => entry.day) == List.filled_by(14, back => 15 - back)
  expect visit.entries()[9..] == entries[..5]
  expect visit.entries().filter(entry => entry.had_flood).map(entry => entry.day)
    == [12, 10, 8, 4, 2]
  expect not visit.entries().any(entry => entry.was_changed)
}

test "a change counts from the stroke of 8:20 until one o'clock, even if it's undone at once" {
  set_time_limit(2m)
  var visit = Visit()
  for tick in [
    clock.on_day(1, 13, 0),
    clock.on_day(2, 8, 20) - 1,
    clock.on_day(3, 8, 20),
    clock.on_day(4, 13, 0) - 1,
  ] {
    visit.run_until(tick)
    visit.edit_plan((edit plan) => plan.places[0].at += vec2(1, 0))
    visit.reset()
  }

  visit.run_until(clock.on_day(5, 13, 0))
  expect visit.entries().filter(entry => entry.was_changed).map(entry => entry.day) == [4, 3]
}

test "cutting a link that's under water is a change, and a flood that closes no link isn't noted" {
  set_time_limit(2m)
  var visit = Visit(has_monsoon: true)
  visit.run_until(clock.on_day(2, 10, 0))
  for link in copy visit.world.flooded_links {
    visit.cut_link(District.all[link.from], District.all[link.to])
  }

  visit.run_until(clock.on_day(3, 14, 0))
  visit.edit_plan((edit plan) => plan.links.clear())
  visit.run_until(clock.on_day(4, 13, 0))
  expect visit.entries().map(entry => (entry.had_flood, entry.was_changed))
    == [(false, false), (false, false), (true, true), (false, false)]
}

// The signs that Dadar and Byculla show. A hub has none.
fn Visit.signs_by_hindmata(self) -> List<Char?> {
  labels = Report(@world).labels
  [District.dadar, District.byculla].map(place => labels[Int(place)].sign)
}

test "turning the monsoon off ends a flood at once, and the book has the flood and no change" {
  set_time_limit(2m)
  var visit = Visit(has_monsoon: true)
  visit.run_until(clock.on_day(2, 9, 30))
  expect visit.signs_by_hindmata() == [some('●'), some('n')]

  visit.has_monsoon = false
  visit.frame(0.1, pace: 0)
  expect visit.signs_by_hindmata() == [none, some('▼')]

  visit.run_until(clock.on_day(2, 13, 5))
  entry = visit.entries()[0]
  expect (entry.day, entry.tally.on_time) == (2, 100_000)
  expect entry.had_flood and not entry.was_changed
}

test "a cut that's undone in the night leaves no trace on the next morning" {
  set_time_limit(2m)
  var visit = Visit()
  visit.cut_link(:dadar, :kurla)
  visit.run_until(clock.on_day(2, 3, 0))
  expect visit.world.traffic.census().at_home == 100_000
  visit.reset()
  visit.run_until(clock.on_day(2, 14, 0))
  entry = visit.entries()[0]
  expect counts(entry.tally) == (100_000, 0, 0) and times(entry.tally) == (958, "12:39 pm")
  expect entry.tally == Trial.of(visit.plan).tally and not entry.was_changed
}

test "the first whole morning on a better map is as its trial says" {
  set_time_limit(2m)
  var visit = Visit()
  for to in [District.goregaon, District.bhandup, District.churchgate, District.fort] {
    visit.draw_link(:dadar, to)
  }

  visit.run_until(clock.on_day(2, 14, 0))
  entry = visit.entries()[0]
  expect counts(entry.tally) == (100_000, 0, 0) and times(entry.tally) == (944, "12:22 pm")
  expect entry.tally == Trial.of(visit.plan).tally
  expect visit.entries().map(it => (it.day, it.was_changed)) == [(2, false), (1, true)]
}

test "eight days of the monsoon give the same book at Normal and at Fast, at any frame rate" {
  set_time_limit(10m)
  speeds: List<(F32, F32)> = [(1, 20), (4, 60), (4, 10)]
  (pace, frame_rate) = speeds[each(0..3)]
  var visit = Visit(has_monsoon: true)
  while visit.tick() < clock.on_day(8, 13, 0) { visit.frame(1 / frame_rate, pace: pace) }

  expect visit.entries().size == 8
  for entry in visit.entries() {
    wanted: ((Int, Int, Int), (Int?, Text?)) = match entry.day {
      2 => ((100_000, 0, 0), (1154, "12:52 pm"))
      4 => ((99_995, 5, 0), (1091, "12:59 pm"))
      8 => ((99_166, 834, 0), (1043, "1:00 pm"))
      else => ((100_000, 0, 0), (958, "12:39 pm"))
    }

    expect (entry.day, (counts(entry.tally), times(entry.tally))) == (entry.day, wanted)
    expect entry.had_flood == [2, 4, 8].has(entry.day) and not entry.was_changed
  }
}
