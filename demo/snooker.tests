import ../tests/reference { Interval, of_float }
import ./tables

fn ball(x: F64, y: F64, x_speed: F64, y_speed: F64) -> Ball {
  Ball { position: [x, y], velocity: [x_speed, y_speed] }
}

fn first(balls: [Ball], limit: Int = 32) -> Outcome { forecast(balls, limit, :on_demand).outcome }

test "a ball hits what's in its way, and otherwise the cushion" {
  cue = ball(0.0, 0.0, 1000.0, 0.0)
  expect first([cue, ball(500.0, 52.0, 0.0, 0.0)]) == :certain(:balls(0, 1))
  expect first([cue, ball(500.0, 53.0, 0.0, 0.0)]) == :certain(:cushion(0, 0))
  expect first([cue, ball(-500.0, 0.0, 0.0, 0.0)]) == :certain(:cushion(0, 0))
  expect first([cue, ball(0.0, 100.0, 0.0, 0.0)]) == :certain(:cushion(0, 0))
  expect first([ball(0.0, 0.0, 0.0, 0.0), ball(99.0, 0.0, 0.0, 0.0)]) == :at_rest
}

test "an exact graze is reported, and not guessed at" {
  expect first([ball(0.0, 0.0, 1000.0, 0.0), ball(500.0, 52.5, 0.0, 0.0)]) == :graze
}

test "a split is a tie, until one ball moves by far less than a float's time could show" {
  reds = [ball(500.0, 30.0, 0.0, 0.0), ball(500.0, -30.0, 0.0, 0.0)]
  expect first([ball(0.0, 0.0, 700.0, 0.0)] + reds) == :tie([:balls(0, 1), :balls(0, 2)])
  expect first([ball(0.0, 1.0e-40, 700.0, 0.0)] + reds) == :certain(:balls(0, 1))
  expect first([ball(0.0, -1.0e-40, 700.0, 0.0)] + reds) == :certain(:balls(0, 2))
  expect first([ball(0.0, -1.0e-40, 700.0, 0.0)] + reds, 8) == :tie([:balls(0, 1), :balls(0, 2)])
}

// Rolls ball 0 along x, among balls that rest at these places.
fn first_among(places: [(F64, F64)], limit: Int = 32) -> Outcome {
  balls = [ball(0.0, 0.0, 1000.0, 0.0)] + places.map(((x, y)) => ball(x, y, 0.0, 0.0))
  outcome = first(balls, limit)
  expect forecast(balls, limit, :full_length).outcome == outcome
  outcome
}

test "a later graze doesn't hide a collision or a tie" {
  expect first_among([(100.0, 0.0), (500.0, 52.5)]) == :certain(:balls(0, 1))
  expect first_among([(100.0, 30.0), (100.0, -30.0), (500.0, 52.5)])
    == :tie([:balls(0, 1), :balls(0, 2)])
}

test "a graze is reported if it comes before the first collision, or at the same time" {
  expect first_among([(500.0, 0.0), (100.0, 52.5)]) == :graze
  expect first_among([(152.5, 0.0), (100.0, 52.5)]) == :graze
}

test "a ball that may be clipped counts from when it could be touched, not from when it's nearest" {
  places = [(552.0, 0.0), (500.0, 52.49)]
  expect first_among(places) == :certain(:balls(0, 2))
  for limit in 1..=32 { expect first_among(places, limit) != :certain(:balls(0, 1)) }
}

// Works out every collision's time by the slow calculation, and by the school formula for a
// quadratic, which isn't the one that `forecast` uses.
fn slow_times(balls: [Ball]) -> List<(Collision, Interval)> {
  var times = List<(Collision, Interval)>()
  for at, one in balls {
    for axis, side in [3569.0, 1778.0] {
      edge = (side / 2.0 - 26.25) * one.velocity[axis].sign()
      distance = of_float(edge).subtract(of_float(one.position[axis]))
      times.push((:cushion(at, axis), distance.divide(of_float(one.velocity[axis]))))
    }

    for other, two in balls[..at] {
      var a = of_float(0.0), half_b = of_float(0.0), c = of_float(-52.5 * 52.5)
      for axis in 0..2 {
        p = of_float(one.position[axis]).subtract(of_float(two.position[axis]))
        v = of_float(one.velocity[axis]).subtract(of_float(two.velocity[axis]))
        (a, half_b, c) = (a.add(v.multiply(v)), half_b.add(p.multiply(v)), c.add(p.multiply(p)))
      }

      discriminant = half_b.multiply(half_b).subtract(a.multiply(c))
      if discriminant.is_negative() { continue }
      time = half_b.negate().subtract(discriminant.sqrt()).divide(a)
      if time.is_positive() { times.push((:balls(other, at), time)) }
    }
  }

  times
}

test "the first collision on made-up tables agrees with the slow calculation" {
  var ties = 0
  for number in 0..300 {
    balls = tables.made_up(number)
    times = slow_times(balls)
    expected = times
      .filter(((_, time)) => not times.any(((_, other)) => time.subtract(other).is_positive()))
      .map(((collision, _)) => collision)

    on_demand = forecast(balls, 32, :on_demand)
    full_length = forecast(balls, 32, :full_length)
    outcome: Outcome = if expected is [only] { :certain(only) } else { :tie(expected) }
    expect on_demand.outcome == outcome and full_length.outcome == outcome
    expect on_demand.digits_computed < full_length.digits_computed / 2
    if expected.size > 1 { ties += 1 }
  }

  expect ties > 0
}
