import ./clock
import ./letters { Letters }
import ./village

// Each different thing that's said of tin 1, up to this hour.
fn tell(edit traffic: Traffic, hour: Int, letters: Letters = Letters()) -> List<Text> {
  var told = List<Text>()
  while traffic.tick < clock.at(hour, 0) {
    story = Story(1, traffic, Signs(traffic.yards.hierarchy, 5, letters))
    line = "{story.marks.join("")}/{story.seat} {story.whereabouts} {story.decision}".trim()
    if told.last() != line { told.push(line) }
    traffic.step()
  }

  told
}

test "a tin's story says which mark each sorter reads, and what he does about it" {
  var traffic = village.traffic()
  told = tell(edit traffic, 13)
  expect told.has(
    "▲B2/1 Waiting at P100 for a train. P100 reads only mark 2, and sees B, which isn't its own: on to P300."
  )
  expect told.filter(line => not line.contains("Waiting")) == [
    "●A1/2 Home in kitchen 2, lane 1, P0. When it's collected its lid is turned over, to show the marks for its desk.",
    "▲B2/1 On a bicycle to P0. P0 reads only mark 3, and sees 2, which isn't its own: on to P100.",
    "▲B2/1 On a handcart to P100. P100 reads only mark 2, and sees B, which isn't its own: on to P300.",
    "▲B2/1 On a train to P300. P300 reads only mark 1, and sees ▲, a mark of its own: on to P500.",
    "▲B2/1 On a train to P500. P500 reads only mark 2, and sees B, a mark of its own: on to P600.",
    "▲B2/1 On a handcart to P600. P600 reads only mark 3, and sees 2, a mark of its own: on to office 2.",
    "▲B2/1 On a bicycle to office 2. The last number takes it to desk 1.",
    "▲B2/1 At desk 1, office 2, P600. After lunch its lid is turned over, to show the marks for home.",
  ]
}

test "a tin that's cut off says so" {
  var traffic = village.traffic()
  village.change_map(edit traffic, (edit plan) => plan.cut_link(3, 4))
  expect tell(edit traffic, 13).last()
    == "4/1 Cut off at P100. It will wait until there's a way to desk 1, office 4, P600."
}

test "a sorter sees the user's letter, whether or not it's his own" {
  var traffic = village.traffic(), letters = Letters()
  letters.give(4, 'A')
  told = tell(edit traffic, 13, letters: letters)

  // P0 had the A, and makes way.
  expect told[0].starts_with("●b1/2 Home in kitchen 2, lane 1, P0.")
  expect told.has(
    "▲A2/1 On a handcart to P100. P100 reads only mark 2, and sees A, which isn't its own: on to P300."
  )
  expect told.has(
    "▲A2/1 On a train to P500. P500 reads only mark 2, and sees A, a mark of its own: on to P600."
  )
}
