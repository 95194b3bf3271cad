import ../helpers { tall_balls }
import ./balls { Ball }
import ./drop { Lean }
import ./stack { Stack }
import ./wording { landmarks_named }

test "the opening and the ending name no landmark" (balls: List<Ball>, lean: Lean) {
  tale = Tale.of(Drop(Stack.of(balls), lean))
  expect landmarks_named(tale.opening + tale.ending).is_empty()
}

test "a whole tale" {
  tale = Tale.of(Drop(Stack.of([:basketball, :baseball]), 20))
  expect tale.opening == "I once saw a pea on a baseball on a basketball, and down they all came."
  expect tale.lines.flat_map(line => landmarks_named(line.text)) == ["porch", "pump", "barn"]
  expect tale.told_by(800).size == 2
  expect tale.ending
    == "It got 37 feet up, and came down 35 feet to the east. And that's the honest truth."
}

test "she doesn't stretch a poor bounce" {
  expect Tale.of(Drop(Stack(), 0)).ending
    == "It got 5 feet up, and came down right where it started. Even I can't stretch that."
}

// A pea that's thrown up at v feet a second rises v² / 64 feet.
test "she says Thud just when the pea rises less than an inch, and then names no landmark" (
  balls: List<Ball>,
  lean: Lean,
) {
  // Few stacks are duds, unless they have a heavy ball on top.
  for stack in [Stack.of(balls), Stack.of(balls.sorted_by(ball => ball.weight))] {
    tale = Tale.of(Drop(stack, lean))
    inches = 12.0 * max(tale.pea.velocity.y, 0.0).powi(2) / 64.0
    expect tale.ending.starts_with("Thud") == (inches < 1.0)
    if inches < 1.0 { expect tale.lines.is_empty() }
  }
}

// This pea peaks at 15.2 feet, under the ring that rests on the 16-foot porch roof.
test "a near miss that's all she has to tell doesn't change her ending" {
  tale = Tale.of(Drop(Stack.of([:basketball, :bowling]), -24))
  expect tale.lines.map(line => line.text)
    == ["It missed the cat's ring by 2 feet, and she never so much as opened an eye."]
  expect tale.ending.ends_with("Even I can't stretch that.")
}

test "a near miss is told in its turn, and not before the pea is closest" {
  tale = Tale.of(Drop(Stack.of([:cannonball, :jacks]), -24))
  expect tale.lines.flat_map(line => landmarks_named(line.text))
    == ["porch", "barn", "windmill", "windmill", "haystack"]
  expect tale.lines.map(line => line.is_near_miss()) == [false, false, false, true, false]
  expect tale.told_by(tale.pea.peak_time()).size == 3
  expect tale.told_by(2_550).size == 3 and tale.told_by(2_650).size == 4
}

test "she doesn't name a target before the pea is as high, even if it gets there soon after" {
  tale = Tale.of(Drop(Stack.of(tall_balls), 17))
  miss = tale.lines.find_where(line => line.is_near_miss()) else panic("there's no near miss")
  expect tale.lines[miss].text
    == "It missed the topmost ring by 192 feet, and we had no rain for a month."
  expect tale.lines[miss + 1].tells(:rose_past(:clouds))
}
