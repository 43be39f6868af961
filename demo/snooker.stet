// Finds the next collision on a snooker table whose balls roll at steady speeds. Lengths are in
// millimeters from the center of the table, times are in seconds, and there are no pockets.
import msdf { Calculator, Count, Number }

pub const ball_diameter = 52.5

// How far a ball's center can get from the table's, along each axis.
pub const reach = [(3569.0 - ball_diameter) / 2.0, (1778.0 - ball_diameter) / 2.0]

// Balls start inside the cushions, and apart from each other.
pub data Ball { position: [F64; 2], velocity: [F64; 2] }

// `ball`, `first` and `second` are positions in the list of balls, and an axis is 0 or 1.
pub type Collision = cushion(ball: Int, axis: Int) | balls(first: Int, second: Int)

// Whether each decision stops as soon as it's certain, or first works its numbers out to the limit.
pub type Effort = on_demand | full_length

pub type Outcome =
  | certain(Collision)
  | tie(List<Collision>)  // One of these is first, but the limit is too low to say which.
  | graze                 // The limit can't say whether two balls meet, and they could be first.
  | at_rest

pub data Forecast { outcome: Outcome, digits_computed: Int }

pub type Vector = [Number; 2]
pub data Motion { position: Vector, velocity: Vector }

// How two balls pass each other. They meet if `closing` and `discriminant` are both positive.
type Course { gap: Vector, closing: Number, speed_squared: Number, discriminant: Number }

pub fn forecast(balls: [Ball], limit: Count, effort: Effort) -> Forecast {
  var solver = Solver { math: Calculator(), limit, effort }
  outcome = solver.outcome(balls)
  Forecast { outcome, digits_computed: solver.math.digits_computed() }
}

pub data Solver { math: Calculator, limit: Count, effort: Effort }

fn Solver.outcome(edit self, balls: [Ball]) -> Outcome {
  motions = balls.map(ball => {
    Motion { position: @vector(ball.position), velocity: @vector(ball.velocity) }
  })

  contact_squared = @math.float(ball_diameter * ball_diameter)
  var collisions = List<Collision>(), times = List<Number>(), possible_touches = List<Number>()
  for at, ball in balls {
    for axis in 0..2 {
      if ball.velocity[axis] == 0.0 { continue }
      collisions.push(:cushion(at, axis))
      times.push(@cushion_time(motions[at], axis, reach[axis].copysign(ball.velocity[axis])))
    }

    for other in 0..at {
      if balls[other].velocity == ball.velocity { continue }
      course = @course(motions[other], motions[at], contact_squared) else continue
      time = @settled_time(course) catch msdf.Problem.near_zero {
        possible_touches.push(@earliest_touch(course, contact_squared))
        continue
      }

      collisions.push(:balls(other, at))
      times.push(time)
    }
  }

  for time in times { @prepare(time) }
  firsts = @math.least(times, @limit)
  for touch in possible_touches {
    @prepare(touch)
    if not firsts.any(at => @math.compare(times[at], touch, @limit) == :less) { return :graze }
  }

  match firsts {
    [] => :at_rest
    [first] => :certain(collisions[first])
    tied => :tie(tied.map(at => collisions[at]))
  }
}

pub fn Solver.cushion_time(edit self, ball: Motion, axis: Int, cushion: F64) -> Number {
  distance = @math.subtract(@math.float(cushion), ball.position[axis])
  @math.divide(distance, ball.velocity[axis], @limit)
}

// Returns the smaller t for which |gap - t * approach| is one diameter, if that's in the future. It
// fails with :near_zero if it can't tell whether there is one.
pub fn Solver.meeting_time(edit self, a: Motion, b: Motion, contact_squared: Number) -> Number? {
  @settled_time(try @course(a, b, contact_squared))
}

// Returns none if the balls are certain not to meet.
fn Solver.course(edit self, a: Motion, b: Motion, contact_squared: Number) -> Course? {
  gap = @difference(b.position, a.position)
  approach = @difference(a.velocity, b.velocity)
  closing = @dot(gap, approach)
  @prepare(closing)
  if @math.sign(closing, @limit) == :less { return none }

  speed_squared = @dot(approach, approach)
  miss = @cross(gap, approach)
  discriminant =
    @math.subtract(@math.multiply(speed_squared, contact_squared), @math.multiply(miss, miss))

  @prepare(discriminant)
  if @math.sign(discriminant, @limit) == :less { return none }
  Course { gap, closing, speed_squared, discriminant }
}

// Fails with :near_zero unless the balls are certain to meet.
fn Solver.settled_time(edit self, course: Course) -> Number {
  if [course.closing, course.discriminant].any(x => @math.sign(x, @limit) == :undecided) {
    fail msdf.Problem.near_zero
  }

  @contact_time(course)
}

fn Solver.contact_time(edit self, course: Course) -> Number {
  root = @math.sqrt(course.discriminant, @limit)
  @math.divide(@math.subtract(course.closing, root), course.speed_squared, @limit)
}

// Returns a time before which two balls can't touch, when the limit can't say whether they do.
fn Solver.earliest_touch(edit self, course: Course, contact_squared: Number) -> Number {
  // A graze that's known to be exact has a time like any other.
  @contact_time(course) catch msdf.Problem.near_zero {
    // The time is also clearance / (closing + root), which is least when that divisor is greatest.
    // This form doesn't divide by the speed, which may be too near zero as well.
    clearance = @math.subtract(@dot(course.gap, course.gap), contact_squared)
    root = @math.sqrt(@at_most(course.discriminant), @limit)
    @math.divide(clearance, @math.add(@at_most(course.closing), root), @limit)
  }
}

// Returns x if its sign is certain, and otherwise a positive number that it can't be more than.
fn Solver.at_most(edit self, x: Number) -> Number {
  @math.rescale(x, @limit) catch msdf.Problem.near_zero {
    // The prefix is within its error of 0, so x is within twice that. But the constant 0 has an
    // error that's below the lowest exponent.
    power = @math.prefix(x, @limit).error_exponent() + 1
    @math.from_digits([128], max(power + 1, -(1 << 60)))
  }
}

// Is called on each number that a decision is about to depend on.
fn Solver.prepare(edit self, x: Number) {
  if @effort == :full_length { _ = @math.digit(x, @limit - 1) }
}

pub fn Solver.vector(edit self, parts: [F64; 2]) -> Vector {
  [@math.float(parts[0]), @math.float(parts[1])]
}

pub fn Solver.difference(edit self, u: Vector, v: Vector) -> Vector {
  [@math.subtract(u[0], v[0]), @math.subtract(u[1], v[1])]
}

pub fn Solver.dot(edit self, u: Vector, v: Vector) -> Number {
  @math.add(@math.multiply(u[0], v[0]), @math.multiply(u[1], v[1]))
}

fn Solver.cross(edit self, u: Vector, v: Vector) -> Number {
  @math.subtract(@math.multiply(u[0], v[1]), @math.multiply(u[1], v[0]))
}
