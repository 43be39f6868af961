// Makes up tables of rolling balls.
import random { Rng }
import ./snooker { Ball, ball_diameter, reach }

const ball_count = 22
const top_speed = 2000.0  // Along each axis, in millimeters a second.

// The same number always gives the same table. Every hundredth has halves that mirror each other,
// so its first collision is usually an exact tie.
pub fn made_up(number: Int) -> List<Ball> {
  var rng = random.stream(147, number), balls = List<Ball>()
  is_mirrored = number % 100 == 99
  while balls.size < ball_count {
    ball = Ball {
      position: [within(edit rng, reach[0]), within(edit rng, reach[1])],
      velocity: [within(edit rng, top_speed), within(edit rng, top_speed)],
    }

    if balls.any(other => are_crowded(ball, other)) { continue }
    if is_mirrored {
      if are_crowded(ball, mirrored(ball)) { continue }
      balls.push(mirrored(ball))
    }

    balls.push(ball)
  }

  balls
}

fn within(edit rng: Rng, size: F64) -> F64 { size * (2.0 * rng.float() - 1.0) }

// The extra millimeter is far more than a float's rounding could hide.
fn are_crowded(a: Ball, b: Ball) -> Bool {
  (a.position[0] - b.position[0]).hypot(a.position[1] - b.position[1]) < ball_diameter + 1.0
}

fn mirrored(ball: Ball) -> Ball {
  Ball {
    position: [-ball.position[0], ball.position[1]],
    velocity: [-ball.velocity[0], ball.velocity[1]],
  }
}
