import ./balls { Ball }
import ./drop { Drop, Lean }
import ./landmarks { Target }
import ./sightings { roots }
import ./stack { Stack }

// The least distance to a point, and after how many seconds. The pea is nearest at an end of its
// flight, or else where it's moving square to the point.
pub fn solve_closest(pea: Flight, point: Point) -> (F64, F64) {
  (x, y, velocity) = (pea.at(0).x - point.x, pea.at(0).y - point.y, pea.velocity)
  receding = [
    512.0,
    -48.0 * velocity.y,
    velocity.x * velocity.x + velocity.y * velocity.y - 32.0 * y,
    x * velocity.x + y * velocity.y,
  ]

  end = F64(pea.duration) / 1000.0
  var least = (x * x + y * y).sqrt(), seconds = 0.0
  for t in roots(receding, end) + [end] {
    (east, up) = (x + velocity.x * t, y + velocity.y * t - 16.0 * t * t)
    distance = (east * east + up * up).sqrt()
    if distance < least { (least, seconds) = (distance, t) }
  }

  (least, seconds)
}

test "the pea comes as close to each ring as the formulas say" (balls: List<Ball>, lean: Lean) {
  pea = Drop(Stack.of(each(balls, balls.sorted_by(ball => -ball.weight))), lean).pea()
  for target in Target.all {
    expect closest_approach(pea, target.ring()).distance
      .is_near(solve_closest(pea, target.ring()).0, 1e-9)
  }
}

// This pea is doing 0.6 feet a millisecond, and is level with the point midway through one.
test "the closest approach may come between two milliseconds" {
  pea = Flight(Point { x: 0.0, y: 1.0 }, Point { x: 0.0, y: 600.0 }, 0.25)
  expect closest_approach(pea, Point { x: 1.0, y: 1.9 }).distance.is_near(1.0, 1e-9)
}

// The pea passes each of these points twice, and goes right through it once.
test "the closer of two passes counts, going up or coming down, and is timed to the nanosecond" {
  pea = Flight(Point { x: 0.0, y: 1.0 }, Point { x: 5.0, y: 64.0 }, 1.0)
  moment: Size = each(1_000_400_007, 3_000_400_007)
  expect closest_approach(pea, pea.at_moment(moment)) == Approach { moment, distance: 0.0 }
}
