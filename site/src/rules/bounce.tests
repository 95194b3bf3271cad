import ./balls { chest }
import ./stack { Stack, most_balls }

fn final_speeds(balls: [Ball]) -> List<Int> {
  Bounce.of(balls).end().bodies.map(body => body.speed)
}

test "a pea by itself loses a little" { expect final_speeds([:pea]) == [9_600] }

// By hand, the baseball gets -1 + 1.8 × 1.55 × 22/27, and the pea -1 + 2.2733 × 1.55 × 500/501.
test "the speed passes upward, one ball at a time" {
  bounce = Bounce.of([:basketball, :baseball, :pea])
  expect bounce.collisions.map(collision => Int(collision.level)) == [0, 1, 2]
  expect bounce.collisions.map(collision => collision.time) == [100_000, 155_555, 199_543]
  expect bounce.collisions.map(it => it.after.bodies[it.level].speed) == [8_000, 12_733, 25_165]
}

test "yarn under a cannonball jams, and they both stop" {
  expect final_speeds([:yarn, :cannonball])[..] == [0, 0]
}

// A slow model that never asks what comes next. It creeps forward, and bounces whatever overlaps.
fn creeping_speeds(balls: [Ball]) -> List<F64> {
  var places = List.filled_by(balls.size, level => F64(level + 1))
  var speeds = List.filled(balls.size, -1.0)
  for _ in 0..200_000 {
    for level, ball in balls {
      places[level] += speeds[level] * 0.0002
      if level == 0 {
        if places[0] < 0.0 and speeds[0] < 0.0 { speeds[0] *= -F64(ball.bounciness) / 100.0 }
        continue
      }

      under = balls[level - 1]
      approach = speeds[level - 1] - speeds[level]
      if places[level] > places[level - 1] or approach <= 0.0 { continue }
      liveliness = 1.0 + F64(min(ball.bounciness, under.bounciness)) / 100.0
      impulse = liveliness * approach / (1.0 / F64(ball.weight) + 1.0 / F64(under.weight))
      speeds[level] += impulse / F64(ball.weight)
      speeds[level - 1] -= impulse / F64(under.weight)
    }
  }

  speeds
}

const rattling_stacks: List<List<Ball>> = [
  [:jacks, :golf, :pea],
  [:ping_pong, :marble, :jacks, :pea],
  [:bowling, :jacks, :croquet, :marble, :pea],
  [:croquet, :basketball, :jacks, :golf, :marble, :pea],
]

test "stacks that rattle end as the slow model says" {
  i = each(0..4)
  expected = creeping_speeds(rattling_stacks[i])
  for level, speed in final_speeds(rattling_stacks[i]) {
    expect (F64(speed) / 10_000.0 - expected[level]).abs() < 0.005
  }
}

// Bounces this stack and all that can be built on it, and returns how many there were.
fn bounce_all_from(stack: Stack) -> Int {
  expect Bounce.of(stack.with_pea()).end().bodies.all(body => body.speed >= 0)
  var count = 1
  for ball in chest {
    var taller = copy stack
    if taller.add(ball) { count += bounce_all_from(taller) }
  }

  count
}

// The proofs say nothing of a bounce whose numbers overflow, so this shows that there's none.
test "every stack that can be built bounces" {
  set_time_limit(5m)
  expect bounce_all_from(Stack()) == 1 + 12 + 132 + 1_320 + 11_880 + 95_040
}
