test "losses come first, and each move leaves one place and reaches another" {
  var ledger = Ledger.new([100, 3], [0, 0], [10, 10], [50])
  expect ledger.lost == [10, 3] and ledger.volumes == [90, 0]

  ledger.record(Move { from: :source(0), to: :field(0), way: :gate(0), litres: 30 })
  ledger.record(Move { from: :field(0), to: :field(1), way: :spillway, litres: 20 })
  ledger.record(Move { from: :field(1), to: :drain, way: :gate(1), litres: 5 })
  expect ledger.volumes == [100, 15] and ledger.unused == [20] and ledger.drained() == 5
}

test "rain falls before the losses, so a dry field can lose it" {
  ledger = Ledger.new([100, 0, 0], [4, 4, 12], [10, 10, 10], [50])
  expect ledger.lost == [10, 4, 10] and ledger.volumes == [94, 0, 2] and ledger.unused == [50]
}
