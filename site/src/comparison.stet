// Two trials side by side, and which did better by each figure.
import ./clock
import ./figures
import ./trial { Trial }

pub table Figure | label: Str {
  on_time        | "On time"
  journey        | "Average journey"
  arrival        | "Last arrival"
  code           | "Longest code"
  queue          | "Longest queue"
}

pub table Verdict | label: Str {
  better          | "better"
  worse           | "worse"
  same            | "the same"
  not_judged      | "not judged"
}

pub fn Figure.shown(self, trial: Trial) -> Text {
  match self {
    :on_time => trial.tally.on_time.with_commas()
    :journey => figures.minutes(trial.tally.average_journey())
    :arrival => figures.time(trial.tally.last_arrival)
    :code => "{trial.longest_code}"
    :queue => trial.longest_queue.map(queue => queue.tins.with_commas()) else figures.dash
  }
}

// The figure as a number, no finer than it's shown. A dash counts as 0.
fn Figure.amount(self, trial: Trial) -> Int {
  match self {
    :on_time => trial.tally.on_time
    :journey => trial.tally.average_journey() else 0
    :arrival => (trial.tally.last_arrival else 0) / clock.ticks_a_minute
    :code => trial.longest_code
    :queue => trial.longest_queue?.tins else 0
  }
}

pub fn Figure.judge(self, mine: Trial, other: Trial) -> Verdict {
  spec my_lunches = mine.tally.on_time
  spec other_lunches = other.tally.on_time
  claim (result == :not_judged) == (self != :on_time and my_lunches != other_lunches)

  // A map that has fewer on time is never called better, by any figure.
  claim if result == :better { my_lunches >= other_lunches }
  claim if result == :worse { my_lunches <= other_lunches }

  // Leaving lunches out flatters the other figures.
  if self != :on_time and mine.tally.on_time != other.tally.on_time { return :not_judged }

  (my_amount, other_amount) = (@amount(mine), @amount(other))
  if my_amount == other_amount { return :same }
  is_better = if self == :on_time { my_amount > other_amount } else { my_amount < other_amount }
  if is_better { :better } else { :worse }
}
