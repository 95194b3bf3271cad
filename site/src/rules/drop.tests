import ./flight { whole_feet }

// By hand, it starts 35 inches up and rises 6 × 2.5165² feet.
test "an upright stack sends the pea straight up" {
  pea = Drop(Stack.of([:basketball, :baseball]), 0).pea()
  expect pea.peak().y.is_near(40.91, 0.01) and pea.landing().x == 0.0
}

// By hand, it leaves at 11.78 feet a second sideways and 47.24 upward, and flies for 3.01 seconds.
test "a lean trades height for distance, and is the same both ways" {
  stack = Stack.of([:basketball, :baseball])
  (east, west) = (Drop(stack, 20).pea(), Drop(stack, -20).pea())
  expect whole_feet(east.peak().y) == 37 and east.landing().x.is_near(35.93, 0.01)
  expect west.landing().x == -east.landing().x
  expect lean_text(20) == "10.0° east" and lean_text(-5) == "2.5° west"
}

test "the balls never fly off with more energy than the fall gave them" (
  balls: List<Ball>,
  lean: Lean,
) {
  drop = Drop(Stack.of(balls), lean)
  var gained = 0.0
  for level, ball in drop.stack.with_pea() {
    speed = drop.flights[level].velocity.distance_to(Point { x: 0.0, y: 0.0 })
    gained += F64(ball.weight) * (speed * speed / 2.0 - gravity * drop_height)
  }

  expect gained < 0.0
}
