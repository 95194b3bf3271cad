// What a knock has to do, besides adding no energy. These laws are only for claims, and share none
// of the code that works a knock out. Between them, they fix every speed, apart from rounding.
import ./column { Body, closing, most_knocks }

// The ball at `level` has met whatever is under it.
pub spec fn are_kept(before: [Body], after: [Body], level: Size) -> Bool {
  opaque

  level < before.size
    and after.size == before.size
    and counts_the_knock(before, after, level)
    and spares_bystanders(before, after, level)
    and parts_as_lively_as_it_should(before, after, level)
    and (is_against_the_stone(before, level) or keeps_momentum(before, after, level))
}

// No ball is moved or swapped, and only this pair is any nearer to jamming.
pub spec fn counts_the_knock(before: [Body], after: [Body], level: Size) -> Bool {
  require after.size == before.size

  every i, body in before {
    after[i].ball == body.ball
      and after[i].gap == body.gap
      and after[i].knocks == body.knocks + (if i == level { 1 } else { 0 })
  }
}

// Whether ball `i` is one of the two that meet, or is jammed to one of them.
pub spec fn takes_part(bodies: [Body], level: Size, i: Int) -> Bool {
  every joint, body in bodies {
    if i < joint < level or level < joint <= i { body.knocks == most_knocks }
  }
}

pub spec fn spares_bystanders(before: [Body], after: [Body], level: Size) -> Bool {
  require after.size == before.size

  every i, body in before { takes_part(before, level, i) or after[i].speed == body.speed }
}

// The two part at the duller one's share of the speed at which they met, or jam at their twelfth
// knock. Each of their speeds may be rounded by less than 1.
pub spec fn parts_as_lively_as_it_should(before: [Body], after: [Body], level: Size) -> Bool {
  require level < before.size, after.size == before.size

  upper = before[level].ball.bounciness
  lower = if level == 0 { 100 } else { before[level - 1].ball.bounciness }
  percent = if before[level].knocks == 11 { 0 } else { min(lower, upper) }
  (100 * -closing(after, level) - percent * closing(before, level)).abs() < 200
}

// The stone is the only thing that can push on the stack from outside.
pub spec fn is_against_the_stone(bodies: [Body], level: Size) -> Bool {
  takes_part(bodies, level, -1)
}

pub spec fn momentum(bodies: [Body]) -> Int { bodies.sum(body => body.ball.weight * body.speed) }

// The weight of those of the lowest `count` balls that take part.
pub spec fn weight_taking_part(bodies: [Body], level: Size, count: Size) -> Int {
  require count <= bodies.size

  if count == 0 { return 0 }
  top = if takes_part(bodies, level, count - 1) { bodies[count - 1].ball.weight } else { 0 }
  weight_taking_part(bodies, level, count - 1) + top
}

// Each ball that takes part may have its speed rounded by less than 1.
pub spec fn keeps_momentum(before: [Body], after: [Body], level: Size) -> Bool {
  (momentum(after) - momentum(before)).abs() < weight_taking_part(before, level, before.size)
}
