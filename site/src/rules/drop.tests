import ./flight { whole_feet }

fn height_of(balls: [Ball]) -> Int { whole_feet(Drop(Stack.of(balls), 0).pea().peak().y) }

// By hand, it starts 35 inches up and rises 6 × 2.5165² feet.
test "an upright stack sends the pea straight up" {
  pea = Drop(Stack.of([:basketball, :baseball]), 0).pea()
  expect pea.peak().y.is_near(40.91, 0.01) and pea.landing().x == 0.0
}

// By hand, it leaves at 11.78 feet a second sideways and 47.24 upward, and flies for 3.01 seconds.
test "a lean trades height for distance, and is the same both ways" {
  stack = Stack.of([:basketball, :baseball])
  (east, west) = (Drop(stack, 20).pea(), Drop(stack, -20).pea())
  expect whole_feet(east.peak().y) == 37 and east.landing().x.is_near(35.93, 0.01)
  expect west.landing().x == -east.landing().x
  expect lean_text(20) == "10.0° east" and lean_text(-5) == "2.5° west"
}

// The heights in these two tests were worked out to 150 digits, with no clock.
test "the knocks of a very quick rattle are still taken in time order" {
  expect height_of([:yarn, :jacks, :rubber_bands]) == 13
  expect height_of([:yarn, :jacks, :rubber_bands, :croquet, :marble]) == 266
}

test "rounding doesn't decide which knock of a close race comes first" {
  expect height_of([:golf, :yarn, :cannonball, :croquet, :marble]) == 448
  expect height_of([:golf, :yarn, :cannonball, :jacks]) == 124
}

test "the balls never fly off with more energy than the fall gave them" (
  balls: List<Ball>,
  lean: Lean,
) {
  drop = Drop(Stack.of(balls), lean)
  var gained = 0.0
  for level, ball in drop.stack.with_pea() {
    speed = drop.flights[level].velocity.distance_to(Point { x: 0.0, y: 0.0 })
    gained += F64(ball.weight) * (speed * speed / 2.0 - gravity * drop_height)
  }

  expect gained < 0.0
}

// The stone only pushes along the stack's line. The stack lands at cos × the fall's speed along
// that line, so a ball that leaves at k times that has been given a push of (1 + k) × cos.
test "each ball leaves from its place, with its fall and the push that the bounce gave it" (
  balls: List<Ball>,
) {
  for lean in -24..=24 {
    drop = Drop(Stack.of(balls), lean)
    angle = F64(lean) * 3.141592653589793 / 360.0
    (sin, cos, fall) = (angle.sin(), angle.cos(), F64(384).sqrt())
    var inches = 0.0
    for level, body in drop.bounce.end().bodies {
      flown = drop.flights[level]
      push = (1.0 + F64(body.speed) / 1e9) * cos * fall
      expect flown.velocity.x.is_near(push * sin, 1e-9)
      expect flown.velocity.y.is_near(push * cos - fall, 1e-9)

      feet = (inches + body.ball.inches / 2.0) / 12.0
      expect flown.at(0).x.is_near(feet * sin, 1e-9) and flown.at(0).y.is_near(feet * cos, 1e-9)
      inches += body.ball.inches
    }
  }
}

test "the pea is never higher than its peak, and is followed until it's on the ground" (
  balls: List<Ball>,
  lean: Lean,
) {
  pea = Drop(Stack.of(each(balls, balls.sorted_by(ball => -ball.weight))), lean).pea()
  for time in 0..=pea.duration { expect pea.at(time).y <= pea.peak().y }

  // Its radius is a quarter of a foot, and the ground comes in the next millisecond.
  expect pea.landing().y >= 0.25 > pea.at_moment((pea.duration + 1) * 1_000_000).y
}
