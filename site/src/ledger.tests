test "moving a tin closes the gap that it leaves" {
  var ledger = Ledger(4, 1)
  crate = ledger.add_holder()
  ledger.move(1, crate)
  ledger.move(0, crate)
  ledger.move(0, crate)
  expect ledger.contents == [[2, 3], [1, 0]]
  expect ledger.spots[0] == Spot { holder: crate, slot: 1 }
  expect ledger.spots[3] == Spot { holder: 0, slot: 1 }
}
