import random { Rng }
import ../tests/reference { Interval, of_float }
import ./tables

fn ball(x: F64, y: F64, x_speed: F64, y_speed: F64) -> Ball {
  Ball { position: [x, y], velocity: [x_speed, y_speed] }
}

fn first(balls: [Ball], limit: Int = 32) -> Outcome { forecast(balls, limit, :on_demand).outcome }

test "a ball hits what's in its way, and otherwise the cushion" {
  cue = ball(0.0, 0.0, 1000.0, 0.0)
  expect first([cue, ball(500.0, 52.0, 0.0, 0.0)]) == :certain(:balls(0, 1))
  expect first([cue, ball(500.0, 53.0, 0.0, 0.0)]) == :certain(:cushion(0, 0))
  expect first([cue, ball(-500.0, 0.0, 0.0, 0.0)]) == :certain(:cushion(0, 0))
  expect first([cue, ball(0.0, 100.0, 0.0, 0.0)]) == :certain(:cushion(0, 0))
  expect first([ball(0.0, 0.0, 0.0, 0.0), ball(99.0, 0.0, 0.0, 0.0)]) == :at_rest
}

test "an exact graze is reported, and not guessed at" {
  expect first([ball(0.0, 0.0, 1000.0, 0.0), ball(500.0, 52.5, 0.0, 0.0)]) == :graze
}

test "a split is a tie, until one ball moves by far less than a float's time could show" {
  reds = [ball(500.0, 30.0, 0.0, 0.0), ball(500.0, -30.0, 0.0, 0.0)]
  expect first([ball(0.0, 0.0, 700.0, 0.0)] + reds) == :tie([:balls(0, 1), :balls(0, 2)])
  expect first([ball(0.0, 1.0e-40, 700.0, 0.0)] + reds) == :certain(:balls(0, 1))
  expect first([ball(0.0, -1.0e-40, 700.0, 0.0)] + reds) == :certain(:balls(0, 2))
  expect first([ball(0.0, -1.0e-40, 700.0, 0.0)] + reds, 8) == :tie([:balls(0, 1), :balls(0, 2)])
}

// Rolls ball 0 along x, among balls that rest at these places.
fn first_among(places: [(F64, F64)], limit: Int = 32) -> Outcome {
  balls = [ball(0.0, 0.0, 1000.0, 0.0)] + places.map(((x, y)) => ball(x, y, 0.0, 0.0))
  outcome = first(balls, limit)
  expect forecast(balls, limit, :full_length).outcome == outcome
  outcome
}

test "a later graze doesn't hide a collision or a tie" {
  expect first_among([(100.0, 0.0), (500.0, 52.5)]) == :certain(:balls(0, 1))
  expect first_among([(100.0, 30.0), (100.0, -30.0), (500.0, 52.5)])
    == :tie([:balls(0, 1), :balls(0, 2)])
}

test "a graze is reported if it comes before the first collision, or at the same time" {
  expect first_among([(500.0, 0.0), (100.0, 52.5)]) == :graze
  expect first_among([(152.5, 0.0), (100.0, 52.5)]) == :graze
}

test "a ball that may be clipped counts from when it could be touched, not from when it's nearest" {
  places = [(552.0, 0.0), (500.0, 52.49)]
  expect first_among(places) == :certain(:balls(0, 2))
  for limit in 1..=32 { expect first_among(places, limit) != :certain(:balls(0, 1)) }
}

test "a collision may come before an exact graze by far less than a float's time could show" {
  grazing = [ball(0.0, 0.0, 1000.0, 0.0), ball(100.0, 52.5, 0.0, 0.0)]
  target = ball(152.5, 300.0, 0.0, 0.0)
  expect first(grazing[..] + [ball(1.0e-60, 300.0, 1000.0, 0.0), target]) == :certain(:balls(2, 3))
  expect first(grazing[..] + [ball(-1.0e-60, 300.0, 1000.0, 0.0), target]) == :graze
}

test "a ball that's exactly abreast is a graze only if the limit can't show that it's clear" {
  places = [(100.0, 0.0), (0.0, 52.500001)]
  expect first_among(places, 1) == :graze
  expect first_among(places) == :certain(:balls(0, 1))
}

type Touch { collision: Collision, time: Interval, is_graze: Bool = false }

// Works out every collision's time by the slow calculation, and by the school formula for a
// quadratic, which isn't the one that `forecast` uses.
fn slow_touches(balls: [Ball]) -> List<Touch> {
  var touches = List<Touch>()
  for at, one in balls {
    for axis, side in [3569.0, 1778.0] {
      if one.velocity[axis] == 0.0 { continue }
      edge = (side / 2.0 - 26.25) * one.velocity[axis].sign()
      distance = of_float(edge).subtract(of_float(one.position[axis]))
      time = distance.divide(of_float(one.velocity[axis]))
      touches.push(Touch { collision: :cushion(at, axis), time })
    }

    for other, two in balls[..at] {
      var a = of_float(0.0), half_b = of_float(0.0), c = of_float(-52.5 * 52.5)
      for axis in 0..2 {
        p = of_float(one.position[axis]).subtract(of_float(two.position[axis]))
        v = of_float(one.velocity[axis]).subtract(of_float(two.velocity[axis]))
        (a, half_b, c) = (a.add(v.multiply(v)), half_b.add(p.multiply(v)), c.add(p.multiply(p)))
      }

      discriminant = half_b.multiply(half_b).subtract(a.multiply(c))
      if a.is_zero() or discriminant.is_negative() { continue }
      time = half_b.negate().subtract(discriminant.sqrt()).divide(a)
      if time.is_positive() {
        touches.push(Touch { collision: :balls(other, at), time, is_graze: discriminant.is_zero() })
      }
    }
  }

  touches
}

fn slow_firsts(balls: [Ball]) -> List<Touch> {
  touches = slow_touches(balls)
  touches.filter(one => not touches.any(other => one.time.subtract(other.time).is_positive()))
}

fn slow_outcome(balls: [Ball]) -> Outcome {
  firsts = slow_firsts(balls)
  if firsts.any(touch => touch.is_graze) { return :graze }
  if firsts is [only] { :certain(only.collision) } else { :tie(firsts.map(one => one.collision)) }
}

test "the first collision on made-up tables agrees with the slow calculation" {
  var ties = 0
  for number in 0..300 {
    balls = tables.made_up(number)
    outcome = slow_outcome(balls)
    on_demand = forecast(balls, 32, :on_demand)
    full_length = forecast(balls, 32, :full_length)
    expect on_demand.outcome == outcome and full_length.outcome == outcome
    expect on_demand.digits_computed < full_length.digits_computed / 2
    if outcome is :tie(_) { ties += 1 }
  }

  expect ties > 0
}

// Puts balls on a grid whose squares are a diameter wide, so that exact grazes and ties are common.
fn on_a_grid(edit rng: Rng) -> List<Ball> {
  var balls: List<Ball> = [ball(0.0, 0.0, 1000.0, 0.0)]
  for _ in 0..rng.between(2, 6) {
    (x, y) = (52.5 * F64(rng.between(-2, 9)), 52.5 * F64(rng.between(-2, 2)))
    if balls.any(other => (other.position[0] - x).hypot(other.position[1] - y) < 60.0) { continue }
    (x_speed, y_speed) =
      [(0.0, 0.0), (0.0, 0.0), (1000.0, 0.0), (-300.0, 0.0), (0.0, 700.0)][rng.below(5)]
    balls.push(ball(x, y, x_speed, y_speed))
  }

  balls
}

// Changes some parts by less than 1, and often by far less than a limit can see.
fn nudged(edit rng: Rng, parts: [F64; 2]) -> [F64; 2] {
  var moved = parts
  for edit part in moved {
    if rng.chance(0.4) {
      part += (rng.float() - 0.5).ldexp(-rng.below([12, 50, 400][rng.below(3)]))
    }
  }

  moved
}

test "a graze is reported exactly when nothing comes before it" (seed: Int) {
  var rng = random.new(seed)
  balls = on_a_grid(edit rng)
  for effort in Effort.all {
    expect forecast(balls, 32, effort).outcome == slow_outcome(balls)
  }
}

test "among near grazes, the true first is never left out at any limit" (seed: Int) {
  var rng = random.new(seed)
  balls = on_a_grid(edit rng).map(one => {
    Ball { position: nudged(edit rng, one.position), velocity: nudged(edit rng, one.velocity) }
  })

  firsts = slow_firsts(balls).map(touch => touch.collision)
  for limit in 1..=32 {
    outcome = first(balls, limit)
    expect forecast(balls, limit, :full_length).outcome == outcome
    match outcome {
      :certain(collision) => expect firsts == [collision]
      :tie(tied) => expect firsts.all(collision => tied.has(collision))
      else => expect outcome == :graze
    }
  }
}

test "a hit that comes just after a slight clip is never called first" {
  depth = 1.0.ldexp(-each(1..=46))

  // This is how far short of the nearest point the cue ball is when it clips.
  lead = (depth * (105.0 - depth)).sqrt()
  places = [(552.5 - 0.999 * lead, 0.0), (500.0, 52.5 - depth)]
  expect first_among(places) == :certain(:balls(0, 2))
  for limit in 1..=32 { expect first_among(places, limit) != :certain(:balls(0, 1)) }
}

test "no pair that's far from touching hides an early collision, at any limit" (seed: Int) {
  var rng = random.new(seed)
  early = [ball(0.0, 500.0, 1000.0, 0.0), ball(100.0, 500.0, 0.0, 0.0)]

  // These come near to grazing, or roll along at nearly the same velocity.
  chaser = Ball { position: nudged(edit rng, [0.0, 0.0]), velocity: [1000.0, 0.0] }
  for one in [
    ball(500.0, 52.5, 0.0, 0.0),
    ball(500.0, 0.0, 1000.0, 0.0),
    ball(0.0, -500.0, 1000.0, 0.0),
  ] {
    pair = [chaser, Ball { ..one, velocity: nudged(edit rng, one.velocity) }]
    for limit in 1..=32 {
      expect first(early[..] + pair, limit) == :certain(:balls(0, 1))
      expect first(pair[..] + early, limit) == :certain(:balls(2, 3))
    }
  }
}
