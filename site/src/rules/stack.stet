// The stack that the player builds from the chest.
import ./balls { Ball }

pub const most_balls = 5

// The balls are listed from the bottom up. The pea isn't one of them, since it's always on top.
pub type Stack { pub readonly balls: List<Ball> }
  claim @balls.size <= most_balls
  claim every ball in @balls { ball != :pea }
  // Each ball in the chest can appear only once.
  claim every upper in 0..@balls.size {
    every lower in 0..upper { @balls[lower] != @balls[upper] }
  }

pub fn Stack.new() -> Stack { Stack { balls: [] } }

// Stacks these from the bottom up, and leaves out any that `add` refuses.
pub fn Stack.of(balls: [Ball]) -> Stack {
  var stack = Stack()
  for ball in balls { _ = stack.add(ball) }

  stack
}

pub fn Stack.is_full(self) -> Bool { @balls.size == most_balls }

// Everything that falls, from the bottom up.
pub fn Stack.with_pea(self) -> List<Ball> { @balls + [Ball.pea] }

// Puts a ball just under the pea. Returns false if there's no room, or if it isn't in the chest.
pub fn Stack.add(edit self, ball: Ball) -> Bool {
  claim result == (old @balls.size < 5 and ball != :pea and not old @balls.has(ball))
  claim if result { @balls == old @balls + [ball] } else { identical(self, old self) }

  if @is_full() or ball == :pea or @balls.has(ball) { return false }
  @balls.push(ball)
  true
}

// Puts a ball back in the chest, and leaves the others in their order.
pub fn Stack.remove(edit self, ball: Ball) {
  claim not @balls.has(ball)

  if @balls.find(ball) is some(level) { _ = @balls.remove(level) }
}
