import ./network { Place }

fn train_at(elapsed: F32, crates: Size) -> Load {
  places = [Place { name: "West", at: vec2(0, 0) }, Place { name: "East", at: vec2(400, 0) }].list()
  trip = Trip {
    from: 0,
    to: 1,
    carrier: :train,
    crates: List.filled(crates, 0),
    start: 50,
    end: 157,
  }

  Load(trip, Network { places, links: [], doors: [] }, elapsed, 0)
}

test "a train stands while it's loaded, and then runs along the left-hand track" {
  expect train_at(0, 1).at == vec2(26, -8.8) and train_at(7, 1).at == vec2(26, -8.8)
  expect train_at(57, 1).at == vec2(200, -8.8)
  expect train_at(107, 1).at == vec2(374, -8.8)
}

test "a train has just the coaches that its crates need, and each crate has its own place" {
  expect [1, 12, 13, 36].map(crates => train_at(0, Size(crates)).coaches()) == [1, 1, 2, 3]

  train = train_at(30, 36)
  places = List.filled_by(36, index => train.crate_stand(index).at)
  for index, at in places {
    expect (at - train.coach_position(index / 12)).length() < 10
    expect places[..index].all(other => (other - at).length() > 3.7)
  }
}
