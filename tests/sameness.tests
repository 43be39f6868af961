// The package gives exactly the digits, orders, failures and counts that its plain version does.
import random { Rng }
import ../demo/snooker { ball_diameter, reach }
import ../demo/tables
import ../msdf { Digit, Problem }
import ./twins { Twin, Twins }

// Short constants give exact results, and exponents that are far apart give operands that lag.
fn any_constant(edit math: Twins, edit rng: Rng) -> Twin {
  match rng.below(6) {
    0 => math.int(rng.between(-9, 9))
    1 => math.int(Int.wrap(rng.next()) >> rng.below(64))
    2 | 3 => math.float((rng.float() - 0.5).ldexp(rng.between(-12, 12)))
    else => {
      digits = List.filled_by(rng.below(if rng.chance(0.2) { 80 } else { 9 }), _ => {
        Digit([255, -255, 0, 0, 1, -1, 64, 128, rng.between(-255, 255)][rng.below(9)])
      })

      far = [(1 << 60) - rng.below(20), rng.below(20) - (1 << 60), 1 << 59, rng.between(-999, 999)]
      math.from_digits(
        digits,
        if rng.chance(0.1) { far[rng.below(4)] } else { rng.between(-40, 40) },
      )
    }
  }
}

// Makes one call, mostly on recent numbers and for few digits.
fn any_call(edit math: Twins, edit rng: Rng, edit numbers: List<Twin>) fails Problem {
  x = numbers[numbers.size - 1 - rng.below(min(4, numbers.size))]
  y = numbers[rng.below(numbers.size)]
  count = 1 + rng.below([2, 4, 8, 8, 20, 90][rng.below(6)])
  (a, b) = if rng.chance(0.5) { (x, y) } else { (y, x) }
  match rng.below(18) {
    0 | 1 => numbers.push(any_constant(edit math, edit rng))
    2 | 3 => numbers.push(math.add(a, b))
    4 | 5 => numbers.push(math.subtract(a, b))
    6 | 7 | 8 => numbers.push(math.multiply(a, b))
    9 => numbers.push(math.negate(a))
    10 => numbers.push(math.divide(a, b, count))
    11 => numbers.push(math.sqrt(a, count))
    12 => numbers.push(math.rescale(a, count))
    13 => _ = math.digit(a, count - 1)
    14 => _ = math.prefix(a, count)
    15 => _ = math.compare(a, b, count)
    16 => _ = math.sign(a, count)
    else =>
      _ = math.least(List.filled_by(rng.below(6), _ => numbers[rng.below(numbers.size)]), count)
  }
}

fn random_calls(seed: Int, calls: Int) {
  var rng = random.new(seed), math = Twins(tag: u32.wrap(seed))
  var numbers = List.filled_by(3, _ => any_constant(edit math, edit rng))
  for _ in 0..calls {
    any_call(edit math, edit rng, edit numbers) catch _ {}  // Both versions failed in the same way.
  }

  math.expect_same_digits()
}

test "random calls give what the plain version gives" (seed: Int, calls: u8) {
  random_calls(seed, calls)
}

test "many short runs of random calls give what the plain version gives" {
  for seed in 0..3000 { random_calls(seed, 30) }
}

test "a few long runs of random calls give what the plain version gives" {
  for seed in 0..20 { random_calls(seed, 600) }
}

test "constants have the plain version's digits" (whole: Int, real: F64) {
  var math = Twins()
  _ = math.prefix(math.int(whole), 10)
  if real.is_finite() { _ = math.prefix(math.float(real), 10) }
  math.expect_same_digits()
}

fn twin_third(edit math: Twins) -> Twin { math.divide(math.int(1), math.int(3), 32) }

// Returns a subtraction of its own that comes to an endless 0, plus a constant of one digit.
fn nudged_zero(edit math: Twins, endless: Twin, digit: Int, exponent: Int) -> Twin {
  math.add(math.subtract(endless, endless), math.from_digits([Digit(digit)], exponent))
}

test "least takes the plain version's digits when a number that's listed again ties for long" {
  var math = Twins()
  third = twin_third(edit math)
  xs = [(0, -360), (-128, -480), (-128, -440), (-1, -360)].map(
    ((digit, exponent)) => nudged_zero(edit math, third, digit, exponent)
  )
  expect math.least([xs[0], xs[1], xs[2], xs[0], xs[3]], 64) == [4]
  expect math.digits_computed() == 445
}

test "least takes the plain version's digits on repeats that part near the 40th digit or later" {
  var rng = random.new(each(0..3))
  for _ in 0..1000 {
    var math = Twins()
    (third, depth) = (twin_third(edit math), rng.between(20, 45))
    xs = List.filled_by(4, _ => {
      nudged_zero(edit math, third, [0, -1, -128][rng.below(3)], -8 * (depth + 5 * rng.below(4)))
    })

    _ = math.least(xs[..3] + [xs[rng.below(3)], xs[3]], rng.between(30, 100))
    math.expect_same_digits()
  }
}

type Vector = [Twin; 2]
type Motion { position: Vector, velocity: Vector }

fn dot(edit math: Twins, u: Vector, v: Vector) -> Twin {
  math.add(math.multiply(u[0], v[0]), math.multiply(u[1], v[1]))
}

fn difference(edit math: Twins, u: Vector, v: Vector) -> Vector {
  [math.subtract(u[0], v[0]), math.subtract(u[1], v[1])]
}

fn meeting_time(edit math: Twins, a: Motion, b: Motion, contact_squared: Twin) -> Twin? {
  gap = difference(edit math, b.position, a.position)
  approach = difference(edit math, a.velocity, b.velocity)
  closing = dot(edit math, gap, approach)
  if math.sign(closing, 32) != :greater { return none }
  speed_squared = dot(edit math, approach, approach)
  clearance = math.subtract(dot(edit math, gap, gap), contact_squared)
  discriminant =
    math.subtract(math.multiply(closing, closing), math.multiply(speed_squared, clearance))
  if math.sign(discriminant, 32) != :greater { return none }
  math.divide(math.subtract(closing, math.sqrt(discriminant, 32)), speed_squared, 32)
}

// Moves the balls on to the next collision. Two that meet just turn back, which isn't how balls
// bounce, but makes each time depend on the last in the same way.
fn step(edit math: Twins, edit balls: [Motion]) {
  contact_squared = math.float(ball_diameter * ball_diameter)
  var times = List<Twin>(), turns = List<List<(Int, Int)>>()
  for at, ball in balls {
    for axis in 0..2 {
      side = if math.sign(ball.velocity[axis], 32) == :less { -reach[axis] } else { reach[axis] }
      distance = math.subtract(math.float(side), ball.position[axis])
      times.push(math.divide(distance, ball.velocity[axis], 32))
      turns.push([(at, axis)])
    }

    for other in 0..at {
      times.push(meeting_time(edit math, balls[other], ball, contact_squared) else continue)
      turns.push([(at, 0), (at, 1), (other, 0), (other, 1)])
    }
  }

  first = math.least(times, 32)[0]
  for edit ball in balls {
    for axis in 0..2 {
      moved = math.multiply(ball.velocity[axis], times[first])
      ball.position[axis] = math.add(ball.position[axis], moved)
    }
  }

  for (at, axis) in turns[first] {
    balls[at].velocity[axis] = math.negate(balls[at].velocity[axis])
  }
}

test "snooker tables give what the plain version gives, from one collision to the next" {
  (table_number, collisions) = each((0, 25), (99, 1), (199, 1))
  var math = Twins()
  var balls = tables.made_up(table_number).map(ball => {
    Motion {
      position: [math.float(ball.position[0]), math.float(ball.position[1])],
      velocity: [math.float(ball.velocity[0]), math.float(ball.velocity[1])],
    }
  })

  for _ in 0..collisions { step(edit math, edit balls) }
  math.expect_same_digits()
}
