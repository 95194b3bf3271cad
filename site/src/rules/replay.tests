import ./balls { Ball }
import ./stack { Stack }

test "the balls never overlap, and those that collide are touching" (balls: List<Ball>) {
  bounce = Bounce.of(Stack.of(balls).with_pea())
  for position in 0..=length(bounce) by 25 {
    gaps = gaps_at(bounce, position)
    expect gaps.all(gap => gap >= 0.0)
    if position % step == 0 and collision_at(bounce, position) is some(collision) {
      expect gaps[collision.level] == 0.0
    }
  }
}

test "halfway to the second knock, the bottom ball has risen and its gap above is half closed" {
  gaps = gaps_at(Bounce.of([:basketball, :baseball, :pea]), 150)
  expect gaps.map(gap => gap.to_fixed(2)) == ["0.22", "0.50", "1.00"]
}

test "a jam is called one" {
  drop = Drop(Stack.of([:yarn, :cannonball]), 0)
  expect length(drop.bounce).any_below(
    position => caption(drop, position).contains("The ball of yarn jams against the millstone")
  )
}
