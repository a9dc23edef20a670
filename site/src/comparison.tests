import ./morning { Tally }
import ./trial { Queue }

// The journeys come to `ticks` between them, and the last lunch came `arrival` ticks after noon.
fn sample(on_time: Int, ticks: Int, arrival: Int, code: Int, queue: Int) -> Trial {
  Trial {
    tally: Tally {
      on_time,
      journey_ticks: ticks,
      last_arrival: if on_time > 0 { clock.at(12, 0) + arrival } else { none },
    },
    longest_code: code,
    longest_queue: if queue > 0 { Queue { tins: queue, at: "Dadar", to: "Kurla" } } else { none },
    loads: [],
  }
}

fn verdicts(mine: Trial, other: Trial) -> Text {
  Figure.all.map(figure => figure.judge(mine, other).name).join(" ")
}

test "more on time is better, and less or earlier is for the others" {
  (quick, slow) = (sample(10, 600, 5, 3, 0), sample(10, 606, 6, 4, 1))
  expect verdicts(quick, slow) == "same better better better better"
  expect verdicts(slow, quick) == "same worse worse worse worse"

  fewer = sample(9, 9, 0, 1, 0)
  expect verdicts(fewer, slow) == "worse not_judged not_judged not_judged not_judged"
  expect verdicts(slow, fewer) == "better not_judged not_judged not_judged not_judged"
}

type Small = Int where 0 <= it <= 12

test "a figure that's judged is the same just if it's shown the same" (
  on_time: Small,
  a: (Small, Small, Small, Small),
  b: (Small, Small, Small, Small),
) {
  (mine, other) = (sample(on_time, a.0, a.1, a.2, a.3), sample(on_time, b.0, b.1, b.2, b.3))
  for figure in Figure.all {
    expect (figure.judge(mine, other) == :same) == (figure.shown(mine) == figure.shown(other))
  }
}
