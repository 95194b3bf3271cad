// A tip on what held a stack back the most.
import ./balls { Ball }
import ./drop { Drop }
import ./stack { Stack }

pub fn tip(stack: Stack, is_leaning: Bool = false) -> Text {
  dullest = stack.balls.min_by(ball => ball.bounciness)
    else return "A pea can't do it alone. Put something heavy under it."
  too_dull = "The {dullest.noun()} soaks up the bounce. Try something livelier."
  if first_pair_under(stack, 1) is some((lower, upper)) {
    heavy_to_light = Stack.of(stack.balls.sorted_by(ball => -ball.weight))
    if upright_feet(heavy_to_light) <= upright_feet(stack) { return too_dull }
    return "The {upper.noun()} outweighs the {lower.noun()} beneath it. Heavy goes at the bottom."
  }

  if dullest.bounciness < 70 { return too_dull }
  if first_pair_under(stack, 4) is some((lower, upper)) {
    return "The {lower.noun()} and the {upper.noun()} are too close in weight. Spread them out."
  }

  if not stack.is_full() {
    return "There's room for another ball. Fill the widest gap in weight."
  }

  if dullest.bounciness < 90 { return too_dull }
  next = if is_leaning { "Now go for the rings." } else { "Now lean it, and go for the rings." }
  "That's about as fine a stack as this chest can make. {next}"
}

fn upright_feet(stack: Stack) -> Int {
  pea = Drop(stack, 0).pea()
  if pea.is_dud() { 0 } else { pea.peak_feet() }
}

// The lowest ball that weighs less than `times` the one on top of it, along with that one.
fn first_pair_under(stack: Stack, times: Int) -> (Ball, Ball)? {
  for level in 1..stack.balls.size {
    (lower, upper) = (stack.balls[level - 1], stack.balls[level])
    if lower.weight < times * upper.weight { return (lower, upper) }
  }

  none
}
