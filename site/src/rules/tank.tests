fn milking(amount: Deciliters, flag: Flag? = none, is_complete: Bool = true) -> Milking {
  Milking { cow: 0, robot: 0, ended: 0, amount, flag, is_complete }
}

test "flagged milk goes down the drain, and the rest into the tank" {
  var tank = Tank()
  tank.receive(milking(112))
  tank.receive(milking(90, flag: :antibiotics))
  tank.receive(milking(41, is_complete: false))
  tank.receive(milking(7, flag: :colostrum, is_complete: false))
  expect tank.total == 153 and tank.discarded == 97
  expect tank.log.map(entry => entry.amount) == [112, 90, 41, 7]
}
