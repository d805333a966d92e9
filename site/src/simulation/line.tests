fn line_of(tempers: [Temper]) -> Line {
  var line = Line()
  for cow, temper in tempers { _ = line.join(Waiter { cow, temper, joined: 0 }) }
  line
}

fn order(line: Line) -> List<CowId> { line.waiters.map(waiter => waiter.cow) }

test "a bold cow takes the place of the first timid one" {
  var line = line_of([:calm, :timid, :timid, :calm])
  expect line.join(Waiter { cow: 9, temper: :bold, joined: 0 }) == :pushed_out(1)
  expect order(line) == [0, 9, 2, 3]
}

test "fetched cows go first, in the order they came, and can't be pushed out" {
  var line = line_of([:calm])
  for cow in [7, 8] {
    _ = line.join(Waiter { cow, temper: :timid, joined: 0, is_fetched: true })
  }

  expect line.join(Waiter { cow: 9, temper: :bold, joined: 0 }) == :joined
  expect line.take_first() == 7
  expect order(line) == [8, 0, 9]
}

test "a line of eight has room only for four fetched cows" {
  var line = line_of(List.filled(8, Temper.calm))
  expect line.join(Waiter { cow: 9, temper: :calm, joined: 0 }) == :no_room
  for cow in 10..14 {
    expect line.join(Waiter { cow, temper: :calm, joined: 0, is_fetched: true }) == :joined
  }

  expect line.join(Waiter { cow: 14, temper: :calm, joined: 0, is_fetched: true }) == :no_room
}

test "half-milked cows may use the last four places too, but don't go first" {
  var line = line_of(List.filled(8, Temper.calm))
  for cow in 8..12 {
    expect line.join(Waiter { cow, temper: :calm, joined: 0 }, is_unfinished: true) == :joined
  }

  expect line.join(Waiter { cow: 12, temper: :calm, joined: 0 }, is_unfinished: true) == :no_room
  expect order(line) == [0, 1, 2, 3, 4, 5, 6, 7, 8, 9, 10, 11]
}

test "a full line empties one cow at a time, in order" {
  var line = line_of(List.filled(8, Temper.timid))
  for cow in 8..12 {
    _ = line.join(Waiter { cow, temper: :calm, joined: 0, is_fetched: true })
  }

  for cow in [8, 9, 10, 11, 0, 1, 2, 3, 4, 5, 6, 7] { expect line.take_first() == cow }
  expect line.take_first() is none
}

test "a wait is long from 60 minutes, the longest comes first, and ties go by collar number" {
  var line = Line()
  _ = line.join(Waiter { cow: 9, temper: :calm, joined: 0 })
  _ = line.join(Waiter { cow: 4, temper: :calm, joined: 0 })
  _ = line.join(Waiter { cow: 2, temper: :calm, joined: 10, is_fetched: true })
  expect line.long_waits(3599).is_empty()
  expect line.long_waits(3600) == [Wait { cow: 4, span: 3600 }, Wait { cow: 9, span: 3600 }]
  expect line.long_waits(3610).map(wait => wait.cow) == [4, 9, 2]
}
