test "a ball goes on only once, and a sixth doesn't go on at all" {
  var stack = Stack.of([:pumpkin, :golf, :pumpkin, :pea, :yarn])
  expect stack.balls == [:pumpkin, :golf, :yarn]
  expect stack.add(:marble) and stack.add(:jacks)
  expect not stack.add(:baseball)
  expect stack.with_pea() == [:pumpkin, :golf, :yarn, :marble, :jacks, :pea]
}

test "taking a ball out leaves the rest in order" (balls: List<Ball>, taken: Ball) {
  before = Stack.of(balls)
  var after = copy before
  after.remove(taken)
  expect after.balls == before.balls.filter(ball => ball != taken)
}
