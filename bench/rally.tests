fn ball(x: F64, x_speed: F64) -> Ball { Ball { position: [x, 0.0], velocity: [x_speed, 0.0] } }

test "a ball that's hit full on takes over the speed, and comes back off the cushion" {
  rally = follow([ball(0.0, 1000.0), ball(500.0, 0.0)], 4, 32)
  expect rally.collisions == [:balls(0, 1), :cushion(1, 0), :balls(0, 1), :cushion(0, 0)]
}

test "a rally stops at a tie" {
  rally = follow([ball(-100.0, -1000.0), ball(100.0, 1000.0)], 4, 32)
  expect rally.collisions == []
}

test "a rally stops at an exact graze, however late that would come" {
  balls = [ball(0.0, 1000.0), ball(100.0, 0.0)]
  grazed = Ball { position: [500.0, 52.5], velocity: [0.0, 0.0] }
  expect follow(balls[..] + [grazed], 4, 32).collisions == []
  expect follow(balls, 4, 32).collisions.first() == :balls(0, 1)
}
