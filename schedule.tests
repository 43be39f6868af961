// Operation 0 is a constant, and each of the others uses two that come before it.
fn schedule_of(operands: [(Int, Int)]) -> Schedule {
  var schedule = Schedule()
  schedule.add(Needs { x: 0, y: 0 }, 0)
  schedule.finish(0)
  for (x, y) in operands { schedule.add(Needs { x: StageId(x), y: StageId(y) }, 1) }
  schedule
}

test "an operand that two paths reach is due once, for the longer path's digits" {
  var schedule = schedule_of([(0, 0), (1, 0), (0, 0), (2, 0), (1, 4)])
  schedule.plan(5, 10)
  expect schedule.due == [5, 4, 2, 1]
  expect schedule.wanted(1) == 13 and schedule.wanted(3) == 1

  schedule.plan(4, 11)
  expect schedule.due.is_empty()
}

test "operands that are many groups apart are due in order" {
  var schedule = schedule_of(List.filled_by(1000, at => (max(at - 299, 0), max(at - 449, 0))))
  schedule.plan(1000, 5)
  expect schedule.due == [1000, 700, 550, 400, 250, 100]
  expect schedule.wanted(100) == 8
}
