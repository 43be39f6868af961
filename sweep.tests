import ./stream { Digit }

// Returns each racer's low and high, in the example's units. The second level's are 256 times
// finer, and are measured from the focus.
fn Sweep.ranges(self) -> List<(F64, F64)> {
  (zero, unit) = if @levels.size == 1 { (0.0, 1.0) } else { (F64(@levels[0].focus), 256.0) }
  @racers.map(racer => (zero + F64(racer.low) / unit, zero + F64(racer.high) / unit))
}

// A third digit keeps each number from being exact at the limit.
fn entrant_of(edit numbers: Network, first: Digit, second: Digit, exponent: Int) -> Entrant {
  Entrant { id: numbers.insert_digits([first, second, 1], exponent), size: 1 }
}

test "a sweep goes as the example at the top of sweep.stet says" {
  var numbers = Network()
  var entrants = [
    entrant_of(edit numbers, 1, -156, 0),
    entrant_of(edit numbers, 1, 255, 0),
    entrant_of(edit numbers, 3, -255, 0),
    entrant_of(edit numbers, 200, 0, -9),
  ]

  var sweep = Sweep { limit: 2, arrivals: arrivals_of(numbers, entrants) }
  sweep.admit(numbers, entrants, 1, 0)

  // C waits, and the others descend.
  expect sweep.gather(edit numbers, edit entrants) == 100
  expect sweep.ranges() == [(0.0, 512.0), (0.0, 512.0), (99.0, 100.0)]
  sweep.descend(edit numbers, edit entrants, 100)
  expect sweep.levels[0].focus == 100 and sweep.levels[1].horizon == (512 - 100) * 256
  expect sweep.ranges().has((99.5, 100.5))

  // These are where each pass is, and then how many ranges are open and how many digits C has read.
  for (place, open, count) in [
    (99.0, 1, 1),
    (101.0, 0, 1),
    (510.0, 1, 1),
    (512.0, 1, 2),
    (514.0, 0, 2),
  ] {
    _ = sweep.gather(edit numbers, edit entrants)
    expect sweep.ranges().all(range => range == (place, place))
    sweep.pass_marks()
    expect sweep.open == open and entrants[2].count == count
    if place == 99.0 { expect sweep.levels[1].cover == (101 - 100) * 256 }
  }

  expect sweep.given == 4 and entrants[3].count == 1
}
