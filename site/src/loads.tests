import ./network { Place }

fn train_at(elapsed: F32, crates: Size) -> Load {
  places = [Place { name: "West", at: vec2(0, 0) }, Place { name: "East", at: vec2(400, 0) }].list()
  trip = Trip {
    from: 0,
    to: 1,
    carrier: :train,
    crates: List.filled(crates, 0),
    start: 50,
    end: 157,
  }

  Load([trip], 0, Network { places, links: [], doors: [] }, [25, 25], elapsed)
}

// Each yard reaches 25, and the train keeps 14 more from it. Its one coach is 14.2 long.
test "a train stands while it's loaded, and then runs along the left-hand track" {
  path: List<(F32, F32)> = [(0, 44.6), (7, 44.6), (53.5, 198.5), (107, 352.4)]
  for (elapsed, x) in path {
    expect (train_at(elapsed, 1).at - vec2(x, -8.4)).length() < 1e-3
  }

  expect train_at(8, 1).at.x > 45 and train_at(106, 1).at.x < 352
}

test "a train has just the coaches that its crates need, and each crate has its own place" {
  expect [1, 12, 13, 36].map(crates => train_at(0, Size(crates)).coaches()) == [1, 1, 2, 3]

  train = train_at(30, 36)
  places = List.filled_by(36, index => train.crate_stand(index).at)
  for index, at in places {
    expect (at - train.coach_position(index / 12)).length() < 10 * outdoor_scale
    expect places[..index].all(other => (other - at).length() > 3.7 * outdoor_scale)
  }
}
