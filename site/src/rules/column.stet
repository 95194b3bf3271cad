// The stack as it lands: a line of balls above the millstone, with a hair of air under each.
//
// The bounce is over too quickly for gravity to matter, so between collisions each ball keeps its
// speed. A rattle can get quicker than any clock could follow, so there's no clock. Gaps are whole
// numbers of any size, and are measured more finely after each wait, so that they're always exact.
import big { Integer }

import ./balls { Ball, Bounciness }
import ./impact { Mover }
import ./knock_laws { momentum }

// The speed at which the stack lands. Every other speed is in proportion to it, and is a whole
// number. It's this large because a dull rattle can turn on a ten-millionth of it.
pub const landing_speed = 1_000_000_000

// A dull ball that's trapped under a heavy one would rattle forever. So when the same two things
// have met this often, they jam, and move as one from then on.
pub const most_knocks = 12

// The gap and the knocks are between this ball and whatever is under it.
pub data Body { ball: Ball, gap: Integer, speed: Int, knocks: Int = 0 }

pub fn Body.is_jammed(self) -> Bool { @knocks == most_knocks }

// A ball's level is its place in the list, counting from the bottom. The hair is the gap that each
// ball fell with, in the unit that the gaps are now measured in.
pub type Column { pub readonly bodies: List<Body>, pub readonly hair: Integer }
  claim @hair.value() > 0
  // No ball is ever inside another, or inside the stone.
  claim every body in @bodies { body.gap.value() >= 0 and 0 <= body.knocks <= most_knocks }
  claim moves_in_clumps(@bodies)

// The time that it takes to go this far at this speed.
pub data Wait { distance: Integer, speed: Int }

fn Wait.is_shorter_than(self, other: Wait) -> Bool {
  claim result == (@distance.value() * other.speed < other.distance.value() * @speed)

  @distance.mul_int(other.speed).compare(other.distance.mul_int(@speed)) < 0
}

// The ball at `level` will meet whatever is under it, after the wait.
pub data Meeting { level: Size, wait: Wait }

pub spec fn energy(bodies: [Body]) -> Int {
  bodies.sum(body => impact.energy(body.ball.weight, body.speed))
}

// How fast the gap under a ball is shrinking.
pub spec fn closing(bodies: [Body], level: Size) -> Int {
  under = if level == 0 { 0 } else { bodies[level - 1].speed }
  under - bodies[level].speed
}

fn Column.closing_at(self, level: Size) -> Int {
  proved require level < @bodies.size
  claim result == closing(@bodies, level)

  if level == 0 { -@bodies[0].speed } else { @bodies[level - 1].speed - @bodies[level].speed }
}

pub spec fn Column.balls(self) -> [Ball] { @bodies.map(body => body.ball) }

// Whether every ball is still falling, and nothing has touched yet.
pub spec fn Column.is_landing(self) -> Bool {
  every body in @bodies {
    body.speed == -landing_speed and body.gap.value() == @hair.value() and body.knocks == 0
  }
}

pub fn Column.landing(balls: [Ball]) -> Column {
  claim result.balls() == balls and result.is_landing()

  hair = Integer.from_int(1)
  Column { bodies: balls.map(ball => Body { ball, gap: hair, speed: -landing_speed }), hair }
}

// What's left of the gap under a ball after a wait, in a unit that's `wait.speed` times as fine.
pub spec fn gap_after(bodies: [Body], level: Size, wait: Wait) -> Int {
  bodies[level].gap.value() * wait.speed - closing(bodies, level) * wait.distance.value()
}

// Whether this much time can pass before any gap is used up.
pub spec fn Column.is_clear_for(self, wait: Wait) -> Bool {
  wait.distance.value() >= 0
    and wait.speed > 0
    and every level in 0..@bodies.size { gap_after(@bodies, level, wait) >= 0 }
}

// Whether `later` is this column after a wait in which nothing touched any ball.
pub spec fn Column.coasts_to(self, later: Column, wait: Wait) -> Bool {
  later.hair.value() == @hair.value() * wait.speed
    and later.bodies.size == @bodies.size
    and every level, body in @bodies {
      later.bodies[level].gap.value() == gap_after(@bodies, level, wait)
        and later.bodies[level].speed == body.speed
        and later.bodies[level].ball == body.ball
        and later.bodies[level].knocks == body.knocks
    }
}

pub spec fn Column.has_parted(self) -> Bool {
  every level in 0..@bodies.size { closing(@bodies, level) <= 0 }
}

// The soonest meeting. Of two at the very same moment, the lower comes first.
pub fn Column.next_meeting(self) -> Meeting? {
  claim (result is none) == @has_parted()
  claim if result is some(next) {
    next.level < @bodies.size and @is_first_of(@bodies.size, next)
  }

  claim if result is some(next) { @is_clear_for(next.wait) }

  var soonest: Meeting? = none
  for level, body in @bodies {
    invariant if soonest is some(next) {
      next.level < level and @is_first_of(level, next)
    } else {
      every lower in 0..level { closing(@bodies, lower) <= 0 }
    }

    speed = @closing_at(level)
    if speed <= 0 { continue }
    wait = Wait { distance: body.gap, speed }
    if soonest is some(other) and not wait.is_shorter_than(other.wait) { continue }
    prove every lower in 0..level {
      closing(@bodies, lower) <= 0 or gap_after(@bodies, lower, wait) > 0
    } by {
      if soonest is some(other) { sooner_leaves_more(@bodies, lower, wait, other.wait) }
    }

    soonest = Meeting { level, wait }
  }

  soonest
}

// The meeting closes its gap exactly. No other among the lowest `count` gaps closes before then,
// and no lower one closes with it.
spec fn Column.is_first_of(self, count: Size, next: Meeting) -> Bool {
  require next.level < count <= @bodies.size

  closing(@bodies, next.level) > 0
    and next.wait.speed == closing(@bodies, next.level)
    and next.wait.distance.value() == @bodies[next.level].gap.value()
    and every level in 0..count {
      left = gap_after(@bodies, level, next.wait)
      closing(@bodies, level) <= 0 or left > 0 or (left == 0 and level >= next.level)
    }
}

// A gap that lasts through one wait has some left after a shorter one.
proof fn sooner_leaves_more(bodies: [Body], level: Size, short: Wait, long: Wait) {
  require level < bodies.size, short.speed > 0, long.speed > 0
  require short.distance.value() * long.speed < long.distance.value() * short.speed
  claim if closing(bodies, level) > 0 and gap_after(bodies, level, long) >= 0 {
    gap_after(bodies, level, short) > 0
  }

  spare = long.distance.value() * short.speed - short.distance.value() * long.speed
  prove gap_after(bodies, level, short) * long.speed
    == gap_after(bodies, level, long) * short.speed + closing(bodies, level) * spare
}

pub fn Column.coasted(self, wait: Wait) -> Column {
  proved require @is_clear_for(wait)
  claim @coasts_to(result, wait)

  Column {
    bodies: List.filled_by(@bodies.size, level => {
      closed = wait.distance.mul_int(@closing_at(level))
      Body { ..@bodies[level], gap: @bodies[level].gap.mul_int(wait.speed).sub(closed) }
    }),
    hair: @hair.mul_int(wait.speed),
  }
}

// A distance in this column, where 1 is the gap that the balls fell with.
pub fn Column.in_hairs(self, distance: Integer) -> F64 {
  distance.divide_to_float(@hair) else panic("no gap is too wide for a float")
}

// The column just after the ball at `level` has met whatever is under it.
pub fn Column.knocked(self, level: Size) -> Column {
  proved require level < @bodies.size and closing(@bodies, level) > 0
  claim energy(result.bodies) <= energy(@bodies)
  claim result.bodies.size == @bodies.size and closing(result.bodies, level) <= 0
  claim knock_laws.are_kept(@bodies, result.bodies, level) and result.hair == @hair

  var bodies = copy @bodies
  bodies[level].knocks += 1

  // Counting the knock changes no speed. Saying so saves the prover a long search.
  prove energy(bodies) == energy(@bodies) and momentum(bodies) == momentum(@bodies)

  bounciness = bounciness_at(bodies, level)
  top = clump_top(@bodies, level)
  if clump_bottom(@bodies, level) is some(bottom) {
    prove weight_of(bodies[bottom..top]) == weight_of(@bodies[bottom..top])
    exchange_clumps(edit bodies, bottom, level, top, bounciness)
    proof weigh_those_taking_part(@bodies, level, bottom, top, @bodies.size)
  } else {
    speed = impact.rebound(@bodies[level].speed, bounciness)

    // The stone sends the clump back no faster than it came.
    prove impact.energy(weight_of(bodies[level..top]), speed)
      <= impact.energy(weight_of(bodies[level..top]), bodies[level].speed)
    set_speed(edit bodies, level, top, speed)
  }

  Column { bodies, hair: @hair }
}

// A knock is only as lively as the duller of the two balls.
fn bounciness_at(bodies: [Body], level: Size) -> Bounciness {
  if bodies[level].is_jammed() { return 0 }
  under = if level == 0 { 100 } else { bodies[level - 1].ball.bounciness }
  min(under, bodies[level].ball.bounciness)
}

// A clump is a ball and any that are jammed to it. This is just past the top of the clump that
// begins at `level`.
fn clump_top(bodies: [Body], level: Size) -> Size {
  proved require level < bodies.size and moves_in_clumps(bodies)
  claim level < result <= bodies.size
  claim result == bodies.size or not bodies[result].is_jammed()
  claim every i in level..result { bodies[i].speed == bodies[level].speed }
  claim every i in level + 1..result { bodies[i].is_jammed() }

  var top = level + 1
  while top < bodies.size and bodies[top].is_jammed() { top += 1 }

  top
}

// The bottom of the clump under `level`, or none if that's the stone or is jammed against it.
fn clump_bottom(bodies: [Body], level: Size) -> Size? {
  proved require level < bodies.size and moves_in_clumps(bodies)
  claim if result is some(bottom) {
    bottom < level
      and not bodies[bottom].is_jammed()
      and every i in bottom..level { bodies[i].speed == bodies[level - 1].speed }
  } else {
    level == 0 or bodies[level - 1].speed == 0
  }

  claim every i in 0..level {
    bodies[i].is_jammed() or (result is some(bottom) and i <= bottom)
  }

  var bottom = level
  while bottom > 0 {
    bottom -= 1
    if not bodies[bottom].is_jammed() { return bottom }
  }

  none
}

spec fn moves_in_clumps(bodies: [Body]) -> Bool {
  every level, body in bodies {
    if body.is_jammed() { closing(bodies, level) == 0 }
  }
}

spec fn weight_of(bodies: [Body]) -> Int { bodies.sum(body => Int(body.ball.weight)) }

fn clump(bodies: [Body]) -> Mover {
  Mover { weight: bodies.sum(body => Int(body.ball.weight)), speed: bodies[0].speed }
}

// Knocks the clump that begins at `level` against the one that ends there.
fn exchange_clumps(
  edit bodies: List<Body>,
  bottom: Size,
  level: Size,
  top: Size,
  bounciness: Bounciness,
) {
  proved require bottom < level < top <= bodies.size and closing(bodies, level) > 0
  proved require every i in bottom..level { bodies[i].speed == bodies[level - 1].speed }
  proved require every i in level..top { bodies[i].speed == bodies[level].speed }
  claim bodies.size == old bodies.size
  claim energy(bodies) <= energy(old bodies)
  claim (momentum(bodies) - momentum(old bodies)).abs() < weight_of((old bodies)[bottom..top])
  claim (100 * -closing(bodies, level) - bounciness * closing(old bodies, level)).abs() < 200
  claim closing(bodies, level) <= 0 and (bounciness > 0 or closing(bodies, level) == 0)
  claim every i, was in old bodies {
    speed = bodies[if i < level { level - 1 } else { level }].speed
    bodies[i] == if bottom <= i < top { Body { ..was, speed } } else { was }
  }

  (lower, upper) = (clump(bodies[bottom..level]), clump(bodies[level..top]))
  (lower_speed, upper_speed) = impact.exchange(lower, upper, bounciness)
  prove weight_of(bodies[bottom..top]) == lower.weight + upper.weight
  set_speed(edit bodies, bottom, level, lower_speed)
  prove bodies[level..top] == (old bodies)[level..top]
  set_speed(edit bodies, level, top, upper_speed)
}

proof fn weigh_those_taking_part(
  bodies: [Body],
  level: Size,
  bottom: Size,
  top: Size,
  count: Size,
) {
  require bottom <= top <= bodies.size, count <= bodies.size
  require every i in 0..bodies.size {
    knock_laws.takes_part(bodies, level, i) == (bottom <= i < top)
  }

  claim knock_laws.weight_taking_part(bodies, level, count)
    == weight_of(bodies[bottom..count.clamp(bottom, top)])

  if count > 0 {
    weigh_those_taking_part(bodies, level, bottom, top, count - 1)
  }
}

// Gives a clump its new speed.
fn set_speed(edit bodies: List<Body>, from: Size, to: Size, speed: Int) {
  proved require from < to <= bodies.size
  proved require every i in from..to { bodies[i].speed == bodies[from].speed }
  spec weight = weight_of((old bodies)[from..to])
  claim energy(bodies) - energy(old bodies)
    == impact.energy(weight, speed) - impact.energy(weight, (old bodies)[from].speed)
  claim momentum(bodies) - momentum(old bodies) == weight * (speed - (old bodies)[from].speed)
  claim bodies.size == old bodies.size
  claim every i, was in old bodies {
    bodies[i] == if from <= i < to { Body { ..was, speed } } else { was }
  }

  for level in from..to {
    invariant every i, was in old bodies {
      bodies[i] == if from <= i < level { Body { ..was, speed } } else { was }
    }

    invariant energy(bodies) - energy(old bodies)
      == impact.energy(weight_of((old bodies)[from..level]), speed)
        - impact.energy(weight_of((old bodies)[from..level]), (old bodies)[from].speed)

    invariant momentum(bodies) - momentum(old bodies)
      == weight_of((old bodies)[from..level]) * (speed - (old bodies)[from].speed)

    bodies[level].speed = speed
  }
}
