// The stack that the player builds from the chest.
import ./balls { Ball }

pub const most_balls = 5

// The balls are listed from the bottom up. The pea isn't one of them, since it's always on top.
pub type Stack { pub readonly balls: List<Ball> }
  claim @balls.size <= most_balls
  claim every ball in @balls { ball != :pea }
  // Each ball in the chest can appear only once.
  claim every upper in 0..@balls.size {
    every lower in 0..upper { @balls[lower] != @balls[upper] }
  }

pub fn Stack.new() -> Stack { Stack { balls: [] } }

// The chest's balls in this list, each where it first appears.
pub spec fn first_of_each(balls: [Ball]) -> [Ball] {
  last = balls.last() else return []
  earlier = balls[..balls.size - 1]
  if last == :pea or earlier.has(last) {
    first_of_each(earlier)
  } else {
    first_of_each(earlier) + [last]
  }
}

// Stacks these from the bottom up, and leaves out any that `add` refuses.
pub fn Stack.of(balls: [Ball]) -> Stack {
  claim result.balls == first_of_each(balls)[..min(first_of_each(balls).size, 5)]

  // A list that keeps the rules comes through as it is, so rebuilding a stack never spoils it.
  claim if balls.size <= 5 and not balls.has(:pea) and balls.all_distinct(ball => ball) {
    result.balls == balls
  }

  var stack = Stack()
  for i, ball in balls {
    invariant stack.balls == first_of_each(balls[..i])[..min(first_of_each(balls[..i]).size, 5)]
    invariant stack.balls.size == 5
      or every done in balls[..i] { done == :pea or stack.balls.has(done) }

    _ = stack.add(ball)
  }

  stack
}

pub fn Stack.is_full(self) -> Bool { @balls.size == most_balls }

// Everything that falls, from the bottom up.
pub fn Stack.with_pea(self) -> List<Ball> { @balls + [Ball.pea] }

// Puts a ball just under the pea. Returns false if there's no room, or if it isn't in the chest.
pub fn Stack.add(edit self, ball: Ball) -> Bool {
  claim result == (old @balls.size < 5 and ball != :pea and not old @balls.has(ball))
  claim if result { @balls == old @balls + [ball] } else { identical(self, old self) }

  if @is_full() or ball == :pea or @balls.has(ball) { return false }
  @balls.push(ball)
  true
}

// Puts a ball back in the chest, and leaves the others in their order.
pub fn Stack.remove(edit self, ball: Ball) {
  claim not @balls.has(ball)
  claim @balls == (old @balls).filter(other => other != ball)

  if @balls.find(ball) is some(level) { _ = @balls.remove(level) }
}
