// The bounce in slow motion. A position in the replay counts a hundred for each collision, so the
// first is at 100, however long the real wait for it was. After the last, the balls draw apart.
import ./bounce { Bounce, Collision }
import ./column { Body }
import ./drop { Drop }

pub const step = 100

pub fn length(bounce: Bounce) -> Size { (bounce.collisions.size + 1) * step }

pub fn knocks_by(bounce: Bounce, position: Size) -> Size {
  min(position / step, bounce.collisions.size)
}

pub fn bodies_at(bounce: Bounce, position: Size) -> List<Body> {
  bounce.after(knocks_by(bounce, position)).bodies
}

// The collision that the replay is showing, unless it's at the very start or the very end.
pub fn collision_at(bounce: Bounce, position: Size) -> Collision? {
  if position < step or position >= length(bounce) { return none }
  bounce.collisions[position / step - 1]
}

// The gap under each ball, where 1 is the gap that they all fell with.
pub fn gaps_at(bounce: Bounce, position: Size) -> List<F64> {
  count = knocks_by(bounce, position)
  last = bounce.after(count)
  bodies = last.bodies
  time = time_after(bounce, count) * F64(position - count * step) / F64(step)
  List.filled_by(bodies.size, level => {
    opening = bodies[level].speed - (if level == 0 { 0 } else { bodies[level - 1].speed })
    last.in_hairs(bodies[level].gap) + F64(opening) * time
  })
}

// How much real time the replay covers in the step that follows this many collisions.
fn time_after(bounce: Bounce, count: Size) -> F64 {
  if bounce.collisions.get(count) is some(next) {
    return bounce.after(count).in_hairs(next.wait.distance) / F64(next.wait.speed)
  }

  fastest = bounce.end().bodies.map(body => body.speed).max() else 0
  3.0 / F64(max(fastest, 1))
}

// Each ball's energy, in percent of what the whole stack landed with.
pub fn energy_shares(bounce: Bounce, position: Size) -> List<F64> {
  landed_with = bounce.start.bodies.sum(energy)
  bodies_at(bounce, position).map(body => 100.0 * energy(body) / landed_with)
}

fn energy(body: Body) -> F64 { F64(body.ball.weight) * F64(body.speed).powi(2) }

// The fastest that any ball goes downward, which is negative, and upward.
pub fn speed_range(bounce: Bounce) -> (Int, Int) {
  var least = -column.landing_speed, most = column.landing_speed
  for collision in bounce.collisions {
    for body in collision.after.bodies {
      (least, most) = (min(least, body.speed), max(most, body.speed))
    }
  }

  (least, most)
}

pub fn speed_text(drop: Drop, speed: Int) -> Text {
  mph = drop.mph(speed).round().to_int_clamped()
  if mph == 0 { "0 mph" } else { "{mph.abs()} mph {if mph < 0 { "down" } else { "up" }}" }
}

pub fn caption(drop: Drop, position: Size) -> Text {
  if collision_at(drop.bounce, position) is some(collision) {
    return "Knock {position / step} of {drop.bounce.collisions.size}. {describe(drop, collision)}"
  }

  pea = bodies_at(drop.bounce, position)[drop.stack.balls.size]
  speed = speed_text(drop, pea.speed)
  if position < step {
    "The whole stack comes in at {speed}."
  } else {
    "The knocking is over, and the pea is doing {speed}."
  }
}

fn describe(drop: Drop, collision: Collision) -> Text {
  (before, after) =
    (collision.before.bodies[collision.level], collision.after.bodies[collision.level])
  under = if collision.level == 0 {
    "millstone"
  } else {
    collision.before.bodies[collision.level - 1].ball.noun()
  }

  verb = if after.is_jammed() { "jams against" } else { "meets" }
  change = "from {speed_text(drop, before.speed)} to {speed_text(drop, after.speed)}"
  "The {before.ball.noun()} {verb} the {under}, and goes {change}."
}
