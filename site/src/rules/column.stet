// The stack as it lands: a line of balls above the millstone, with a hair of air under each.
//
// The bounce is over too quickly for gravity to matter, so between collisions each ball keeps its
// speed. Everything is measured along the line, in whole numbers, so nothing drifts. A ball moves
// by its speed in each tick.
import ./balls { Ball, Bounciness }
import ./impact { Mover }
import ./knock_laws { momentum }

// The speed at which the stack lands. Every other speed is in proportion to it.
pub const landing_speed = 10_000
pub const starting_gap = 1_000_000_000

// A dull ball that's trapped under a heavy one would rattle forever. So when the same two things
// have met this often, they jam, and move as one from then on.
pub const most_knocks = 12

// The gap and the knocks are between this ball and whatever is under it.
pub data Body { ball: Ball, gap: Int, speed: Int, knocks: Int = 0 }

pub fn Body.is_jammed(self) -> Bool { @knocks == most_knocks }

// A ball's level is its place in the list, counting from the bottom.
pub type Column { pub readonly bodies: List<Body> }
  // No ball is ever inside another, or inside the stone.
  claim every body in @bodies { body.gap >= 0 and 0 <= body.knocks <= most_knocks }
  claim moves_in_clumps(@bodies)

// The ball at `level` will meet whatever is under it, after `wait` ticks.
pub data Meeting { level: Size, wait: Int }

pub spec fn energy(bodies: [Body]) -> Int {
  bodies.sum(body => impact.energy(body.ball.weight, body.speed))
}

// How fast the gap under a ball is shrinking.
pub spec fn closing(bodies: [Body], level: Size) -> Int {
  under = if level == 0 { 0 } else { bodies[level - 1].speed }
  under - bodies[level].speed
}

fn Column.closing_at(self, level: Size) -> Int {
  proved require level < @bodies.size
  claim result == closing(@bodies, level)

  if level == 0 { -@bodies[0].speed } else { @bodies[level - 1].speed - @bodies[level].speed }
}

pub spec fn Column.balls(self) -> [Ball] { @bodies.map(body => body.ball) }

// Whether every ball is still falling, and nothing has touched yet.
pub spec fn Column.is_landing(self) -> Bool {
  every body in @bodies {
    body.speed == -landing_speed and body.gap == starting_gap and body.knocks == 0
  }
}

pub fn Column.landing(balls: [Ball]) -> Column {
  claim result.balls() == balls and result.is_landing()

  Column { bodies: balls.map(ball => Body { ball, gap: starting_gap, speed: -landing_speed }) }
}

// Whether this much time can pass before any gap is used up.
pub spec fn Column.is_clear_for(self, ticks: Int) -> Bool {
  ticks >= 0 and every level, body in @bodies { closing(@bodies, level) * ticks <= body.gap }
}

// Whether `later` is this column after some ticks in which nothing touched any ball.
pub spec fn Column.coasts_to(self, later: Column, ticks: Int) -> Bool {
  later.bodies.size == @bodies.size and every level, body in @bodies {
    later.bodies[level].gap == body.gap - closing(@bodies, level) * ticks
      and later.bodies[level].speed == body.speed
      and later.bodies[level].ball == body.ball
      and later.bodies[level].knocks == body.knocks
  }
}

pub spec fn Column.has_parted(self) -> Bool {
  every level in 0..@bodies.size { closing(@bodies, level) <= 0 }
}

// The soonest meeting. Of two in the same tick, the lower comes first.
pub fn Column.next_meeting(self) -> Meeting? {
  claim (result is none) == @has_parted()
  claim if result is some(next) {
    next.level < @bodies.size
      and closing(@bodies, next.level) > 0
      and @is_clear_for(next.wait)
      and closing(@bodies, next.level) * (next.wait + 1) > @bodies[next.level].gap
      and every lower in 0..next.level {
        closing(@bodies, lower) * (next.wait + 1) <= @bodies[lower].gap
      }
  }

  var soonest: Meeting? = none
  for level, body in @bodies {
    speed = @closing_at(level)
    if speed <= 0 { continue }
    wait = body.gap / speed
    if soonest is some(other) and other.wait <= wait { continue }
    soonest = Meeting { level, wait }
  }

  soonest
}

pub fn Column.coasted(self, ticks: Int) -> Column {
  proved require @is_clear_for(ticks)
  claim @coasts_to(result, ticks)

  Column {
    bodies: List.filled_by(@bodies.size, level => {
      Body { ..@bodies[level], gap: @bodies[level].gap - @closing_at(level) * ticks }
    }),
  }
}

// The column just after the ball at `level` has met whatever is under it.
pub fn Column.knocked(self, level: Size) -> Column {
  proved require level < @bodies.size and closing(@bodies, level) > 0
  claim energy(result.bodies) <= energy(@bodies)
  claim result.bodies.size == @bodies.size and closing(result.bodies, level) <= 0
  claim knock_laws.are_kept(@bodies, result.bodies, level)

  var bodies = copy @bodies
  bodies[level].knocks += 1
  bounciness = bounciness_at(bodies, level)
  top = clump_top(@bodies, level)
  if clump_bottom(@bodies, level) is some(bottom) {
    prove weight_of(bodies[bottom..top]) == weight_of(@bodies[bottom..top])
    exchange_clumps(edit bodies, bottom, level, top, bounciness)
    proof weigh_those_taking_part(@bodies, level, bottom, top, @bodies.size)
  } else {
    set_speed(edit bodies, level, top, impact.rebound(@bodies[level].speed, bounciness))
  }

  Column { bodies }
}

// A knock is only as lively as the duller of the two balls.
fn bounciness_at(bodies: [Body], level: Size) -> Bounciness {
  if bodies[level].is_jammed() { return 0 }
  under = if level == 0 { 100 } else { bodies[level - 1].ball.bounciness }
  min(under, bodies[level].ball.bounciness)
}

// A clump is a ball and any that are jammed to it. This is just past the top of the clump that
// begins at `level`.
fn clump_top(bodies: [Body], level: Size) -> Size {
  proved require level < bodies.size and moves_in_clumps(bodies)
  claim level < result <= bodies.size
  claim result == bodies.size or not bodies[result].is_jammed()
  claim every i in level..result { bodies[i].speed == bodies[level].speed }
  claim every i in level + 1..result { bodies[i].is_jammed() }

  var top = level + 1
  while top < bodies.size and bodies[top].is_jammed() { top += 1 }

  top
}

// The bottom of the clump under `level`, or none if that's the stone or is jammed against it.
fn clump_bottom(bodies: [Body], level: Size) -> Size? {
  proved require level < bodies.size and moves_in_clumps(bodies)
  claim if result is some(bottom) {
    bottom < level
      and not bodies[bottom].is_jammed()
      and every i in bottom..level { bodies[i].speed == bodies[level - 1].speed }
  } else {
    level == 0 or bodies[level - 1].speed == 0
  }

  claim every i in 0..level {
    bodies[i].is_jammed() or (result is some(bottom) and i <= bottom)
  }

  var bottom = level
  while bottom > 0 {
    bottom -= 1
    if not bodies[bottom].is_jammed() { return bottom }
  }

  none
}

spec fn moves_in_clumps(bodies: [Body]) -> Bool {
  every level, body in bodies {
    if body.is_jammed() { closing(bodies, level) == 0 }
  }
}

spec fn weight_of(bodies: [Body]) -> Int { bodies.sum(body => Int(body.ball.weight)) }

fn clump(bodies: [Body]) -> Mover {
  Mover { weight: bodies.sum(body => Int(body.ball.weight)), speed: bodies[0].speed }
}

// Knocks the clump that begins at `level` against the one that ends there.
fn exchange_clumps(
  edit bodies: List<Body>,
  bottom: Size,
  level: Size,
  top: Size,
  bounciness: Bounciness,
) {
  proved require bottom < level < top <= bodies.size and closing(bodies, level) > 0
  proved require every i in bottom..level { bodies[i].speed == bodies[level - 1].speed }
  proved require every i in level..top { bodies[i].speed == bodies[level].speed }
  claim bodies.size == old bodies.size
  claim energy(bodies) <= energy(old bodies)
  claim (momentum(bodies) - momentum(old bodies)).abs() < weight_of((old bodies)[bottom..top])
  claim (100 * -closing(bodies, level) - bounciness * closing(old bodies, level)).abs() < 200
  claim closing(bodies, level) <= 0 and (bounciness > 0 or closing(bodies, level) == 0)
  claim every i, was in old bodies {
    speed = bodies[if i < level { level - 1 } else { level }].speed
    bodies[i] == if bottom <= i < top { Body { ..was, speed } } else { was }
  }

  (lower, upper) = (clump(bodies[bottom..level]), clump(bodies[level..top]))
  (lower_speed, upper_speed) = impact.exchange(lower, upper, bounciness)
  prove weight_of(bodies[bottom..top]) == lower.weight + upper.weight
  set_speed(edit bodies, bottom, level, lower_speed)
  prove bodies[level..top] == (old bodies)[level..top]
  set_speed(edit bodies, level, top, upper_speed)
}

proof fn weigh_those_taking_part(
  bodies: [Body],
  level: Size,
  bottom: Size,
  top: Size,
  count: Size,
) {
  require bottom <= top <= bodies.size, count <= bodies.size
  require every i in 0..bodies.size {
    knock_laws.takes_part(bodies, level, i) == (bottom <= i < top)
  }

  claim knock_laws.weight_taking_part(bodies, level, count)
    == weight_of(bodies[bottom..count.clamp(bottom, top)])

  if count > 0 {
    weigh_those_taking_part(bodies, level, bottom, top, count - 1)
  }
}

// Gives a clump its new speed.
fn set_speed(edit bodies: List<Body>, from: Size, to: Size, speed: Int) {
  proved require from < to <= bodies.size
  proved require every i in from..to { bodies[i].speed == bodies[from].speed }
  spec weight = weight_of((old bodies)[from..to])
  claim energy(bodies) - energy(old bodies)
    == impact.energy(weight, speed) - impact.energy(weight, (old bodies)[from].speed)
  claim momentum(bodies) - momentum(old bodies) == weight * (speed - (old bodies)[from].speed)
  claim bodies.size == old bodies.size
  claim every i, was in old bodies {
    bodies[i] == if from <= i < to { Body { ..was, speed } } else { was }
  }

  for level in from..to {
    invariant every i, was in old bodies {
      bodies[i] == if from <= i < level { Body { ..was, speed } } else { was }
    }

    invariant energy(bodies) - energy(old bodies)
      == impact.energy(weight_of((old bodies)[from..level]), speed)
        - impact.energy(weight_of((old bodies)[from..level]), (old bodies)[from].speed)

    invariant momentum(bodies) - momentum(old bodies)
      == weight_of((old bodies)[from..level]) * (speed - (old bodies)[from].speed)

    bodies[level].speed = speed
  }
}
