import big { Integer }

import ./balls { chest }
import ./stack { Stack, most_balls }

fn final_speeds(balls: [Ball]) -> List<Int> {
  Bounce.of(balls).end().bodies.map(body => body.speed)
}

// The time before each collision, where it takes 1 to fall the first gap.
fn waits(bounce: Bounce) -> List<F64> {
  List.filled_by(bounce.collisions.size, i => {
    wait = bounce.collisions[i].wait
    bounce.after(i).in_hairs(wait.distance) * F64(column.landing_speed) / F64(wait.speed)
  })
}

test "a pea by itself loses a little" { expect final_speeds([:pea]) == [960_000_000] }

// By hand, the baseball gets -1 + 1.8 × 1.55 × 22/27, and the pea -1 + 2.27333… × 1.55 × 500/501.
test "the speed passes upward, one ball at a time" {
  bounce = Bounce.of([:basketball, :baseball, :pea])
  expect bounce.collisions.map(collision => Int(collision.level)) == [0, 1, 2]
  expect waits(bounce).map(wait => wait.to_fixed(5)) == ["1.00000", "0.55556", "0.43988"]
  expect bounce.collisions.map(it => it.after.bodies[it.level].speed)
    == [800_000_000, 1_273_333_333, 2_516_633_399]
}

test "yarn under a cannonball jams, and they both stop" {
  expect final_speeds([:yarn, :cannonball])[..] == [0, 0]
}

// The models make one lump of balls that have jammed. The lowest lump begins as just the stone.
data Lump { balls: List<Ball>, knocks: Int = 0 }

fn lumps_of(balls: [Ball]) -> List<Lump> {
  [Lump { balls: [] }] + balls.map(ball => Lump { balls: [ball] })
}

fn Lump.weight(self) -> Int { @balls.sum(ball => Int(ball.weight)) }

// Counts a knock under this lump, and returns how lively it is, in percent.
fn count_knock(edit lumps: List<Lump>, i: Size) -> Int {
  lumps[i].knocks += 1
  if lumps[i].knocks == 12 { return 0 }
  min(lumps[i - 1].balls.last()?.bounciness else 100, lumps[i].balls[0].bounciness)
}

// Joins this lump to the one under it, if they've jammed.
fn join_if_jammed(edit lumps: List<Lump>, i: Size) -> Bool {
  if lumps[i].knocks < 12 { return false }
  joined = lumps.remove(i)
  lumps[i - 1].balls.extend(joined.balls)
  true
}

fn by_ball<T: Copy>(lumps: [Lump], speeds: [T]) -> List<T> {
  var each_ball = List<T>()
  for i, lump in lumps { each_ball.grow_by(lump.balls.size, speeds[i]) }

  each_ball
}

// Knocks this lump against the one under it.
fn push_apart(edit lumps: List<Lump>, edit speeds: List<F64>, i: Size) {
  liveliness = 1.0 + F64(count_knock(edit lumps, i)) / 100.0
  upper_give = 1.0 / F64(lumps[i].weight())
  lower_give = if i == 1 { 0.0 } else { 1.0 / F64(lumps[i - 1].weight()) }
  impulse = liveliness * (speeds[i - 1] - speeds[i]) / (upper_give + lower_give)
  speeds[i] += impulse * upper_give
  speeds[i - 1] -= impulse * lower_give
}

// A slow model that never asks what comes next. It creeps forward, and bounces whatever overlaps.
fn creeping_speeds(balls: [Ball]) -> List<F64> {
  var lumps = lumps_of(balls)
  var gaps = List.filled(lumps.size, 1.0)
  var speeds = List.filled_by(lumps.size, i => if i == 0 { 0.0 } else { -1.0 })
  for _ in 0..200_000 {
    for i in 1..lumps.size { gaps[i] += (speeds[i] - speeds[i - 1]) * 0.0002 }

    var i = 1
    while i < lumps.size {
      if gaps[i] < 0.0 and speeds[i - 1] > speeds[i] { push_apart(edit lumps, edit speeds, i) }
      if join_if_jammed(edit lumps, i) { _ = (gaps.remove(i), speeds.remove(i)) } else { i += 1 }
    }
  }

  by_ball(lumps, speeds)
}

fn expect_as_crept(balls: [Ball]) {
  expected = creeping_speeds(balls)
  for level, speed in final_speeds(balls) {
    expect (F64(speed) / 1e9 - expected[level]).abs() < 0.005
  }
}

const rattling_stacks: List<List<Ball>> = [
  [:jacks, :golf, :pea],
  [:ping_pong, :marble, :jacks, :pea],
  [:bowling, :jacks, :croquet, :marble, :pea],
  [:croquet, :basketball, :jacks, :golf, :marble, :pea],
]

test "stacks that rattle end as the slow model says" {
  expect_as_crept(rattling_stacks[each(0..4)])
}

fn jams(bounce: Bounce) -> Bool { bounce.end().bodies.any(body => body.is_jammed()) }

test "every stack of two balls ends as the slow model says, whether or not it jams" {
  set_time_limit(2m)
  var jammed = 0
  for lower in chest {
    for upper in chest.filter(ball => ball != lower) {
      expect_as_crept([lower, upper, :pea])
      if jams(Bounce.of([lower, upper, :pea])) { jammed += 1 }
    }
  }

  expect jammed == 43
}

// In a taller stack, a rattle can become quicker than any step. So this model keeps exact time, and
// rounds speeds as the game does, and has to agree exactly. It returns the wait and the level of
// each knock, and every ball's speed after it.
fn modeled_knocks(balls: [Ball]) -> List<(Wait, Int, List<Int>)> {
  var lumps = lumps_of(balls), knocks = List<(Wait, Int, List<Int>)>()
  var heights = List.filled_by(lumps.size, i => Integer.from_int(i))
  var speeds = List.filled_by(lumps.size, i => if i == 0 { 0 } else { -1_000_000_000 })
  loop {
    var waits = List<(Wait, Size)>()
    for i in 1..lumps.size {
      if speeds[i - 1] <= speeds[i] { continue }
      waits.push(
        (Wait { distance: heights[i].sub(heights[i - 1]), speed: speeds[i - 1] - speeds[i] }, i)
      )
    }

    waits.sort_with((a, b) => is_shorter(a.0, b.0))
    (wait, hit) = waits.first() else return knocks
    for i in 1..lumps.size {
      heights[i] = heights[i].mul_int(wait.speed).add(wait.distance.mul_int(speeds[i]))
    }

    push = (100 + count_knock(edit lumps, hit)) * (speeds[hit - 1] - speeds[hit])
    (lower, upper) = (lumps[hit - 1].weight(), lumps[hit].weight())
    if hit == 1 {
      speeds[hit] = (100 * speeds[hit] + push) / 100
    } else {
      whole = 100 * (lower + upper)
      speeds[hit - 1] = (whole * speeds[hit - 1] - upper * push) / whole
      speeds[hit] = (whole * speeds[hit] + lower * push) / whole
    }

    knocks.push((wait, lumps[..hit].sum(lump => Int(lump.balls.size)), by_ball(lumps, speeds)))
    if join_if_jammed(edit lumps, hit) { _ = (heights.remove(hit), speeds.remove(hit)) }
  }
}

fn is_shorter(wait: Wait, other: Wait) -> Bool {
  wait.distance.mul_int(other.speed).compare(other.distance.mul_int(wait.speed)) < 0
}

// How the balls would leave if speeds weren't rounded to whole numbers, where they land at 1. Each
// gap is a float of its own, so it stays precise however small it gets.
fn unrounded_speeds(balls: [Ball]) -> List<F64> {
  var lumps = lumps_of(balls)
  var gaps = List.filled(lumps.size, 1.0)
  var speeds = List.filled_by(lumps.size, i => if i == 0 { 0.0 } else { -1.0 })
  loop {
    var wait = 1e300, hit: Size = 0
    for i in 1..lumps.size {
      approach = speeds[i - 1] - speeds[i]
      if approach > 0.0 and gaps[i] / approach < wait { (wait, hit) = (gaps[i] / approach, i) }
    }

    if hit == 0 { return by_ball(lumps, speeds) }
    for i in 1..lumps.size { gaps[i] += (speeds[i] - speeds[i - 1]) * wait }

    gaps[hit] = 0.0
    push_apart(edit lumps, edit speeds, hit)
    if join_if_jammed(edit lumps, hit) { _ = (gaps.remove(hit), speeds.remove(hit)) }
  }
}

// Bounces this stack and all that can be built on it. Returns how many there were, and how many
// of them jammed.
fn bounce_all_from(stack: Stack) -> (Int, Int) {
  bounce = Bounce.of(stack.with_pea())
  expect bounce.end().bodies.all(body => body.speed >= 0) and bounce.collisions.size <= 64
  expect modeled_knocks(stack.with_pea()) == bounce.collisions.map(it => {
    (it.wait, Int(it.level), it.after.bodies.map(body => body.speed))
  })

  // A millionth of the landing speed is worth less than a hundredth of an inch to any pea.
  unrounded = unrounded_speeds(stack.with_pea())
  for level, body in bounce.end().bodies {
    expect (F64(body.speed) / 1e9).is_near(unrounded[level], 1e-6)
  }

  var count = 1, jammed = if jams(bounce) { 1 } else { 0 }
  for ball in chest {
    var taller = copy stack
    if not taller.add(ball) { continue }
    (more, more_jammed) = bounce_all_from(taller)
    (count, jammed) = (count + more, jammed + more_jammed)
  }

  (count, jammed)
}

// The proofs say nothing of a bounce whose numbers overflow, so this also shows that there's none.
test "every stack that can be built bounces as the models say, and rounding hardly matters" {
  set_time_limit(5m)
  expect bounce_all_from(Stack()) == (1 + 12 + 132 + 1_320 + 11_880 + 95_040, 101_339)
}
