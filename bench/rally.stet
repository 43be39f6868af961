// Follows a table from one collision to the next. Positions and speeds stay as the package's own
// numbers, so each collision's time depends on all those before it, and nothing is ever rounded.
import msdf { Calculator, Count, Number }
import ../demo/snooker { Ball, Collision, Motion, Solver, Vector, ball_diameter, reach }

pub data Rally { collisions: List<Collision>, digits_computed: Int }

type Event { collision: Collision, time: Number }

// Stops short of `count` collisions if the limit is too low to say which is next.
pub fn follow(balls: [Ball], count: Int, limit: Count) -> Rally {
  var solver = Solver { math: Calculator(), limit, effort: :on_demand }
  var motions = balls.map(ball => {
    Motion { position: solver.vector(ball.position), velocity: solver.vector(ball.velocity) }
  })

  contact_squared = solver.math.float(ball_diameter * ball_diameter)
  var collisions = List<Collision>()
  while collisions.size < count {
    next = next_event(edit solver, motions, contact_squared) catch msdf.Problem.near_zero { none }
    event = next else break
    for edit ball in motions {
      ball.position = moved(edit solver.math, ball.position, ball.velocity, event.time)
    }

    bounce(edit solver, edit motions, event.collision, contact_squared)
    collisions.push(event.collision)
  }

  Rally { collisions, digits_computed: solver.math.digits_computed() }
}

fn next_event(edit solver: Solver, motions: [Motion], contact_squared: Number) -> Event? {
  var collisions = List<Collision>(), times = List<Number>()
  for at, ball in motions {
    for axis in 0..2 {
      cushion = match solver.math.sign(ball.velocity[axis], solver.limit) {
        :less => -reach[axis]
        :greater => reach[axis]
        :undecided => continue
      }

      collisions.push(:cushion(at, axis))
      times.push(solver.cushion_time(ball, axis, cushion))
    }

    for other in 0..at {
      time = solver.meeting_time(motions[other], ball, contact_squared) else continue
      collisions.push(:balls(other, at))
      times.push(time)
    }
  }

  [first] = solver.math.least(times, solver.limit) else return none
  Event { collision: collisions[first], time: times[first] }
}

// Balls are elastic and of equal mass, so two that meet swap their speeds along the line between
// them.
fn bounce(
  edit solver: Solver,
  edit motions: [Motion],
  collision: Collision,
  contact_squared: Number,
) {
  match collision {
    :cushion(at, axis) => {
      motions[at].velocity[axis] = solver.math.negate(motions[at].velocity[axis])
    }
    :balls(first, second) => {
      (a, b) = (motions[first], motions[second])
      gap = solver.difference(b.position, a.position)
      closing = solver.dot(gap, solver.difference(a.velocity, b.velocity))
      share = solver.math.divide(closing, contact_squared, solver.limit)
      push = [solver.math.multiply(gap[0], share), solver.math.multiply(gap[1], share)]
      motions[first].velocity = solver.difference(a.velocity, push)
      motions[second].velocity = sum(edit solver.math, b.velocity, push)
    }
  }
}

fn moved(edit math: Calculator, position: Vector, velocity: Vector, time: Number) -> Vector {
  sum(edit math, position, [math.multiply(velocity[0], time), math.multiply(velocity[1], time)])
}

fn sum(edit math: Calculator, u: Vector, v: Vector) -> Vector {
  [math.add(u[0], v[0]), math.add(u[1], v[1])]
}
