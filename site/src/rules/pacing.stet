// How a drop is paced on the screen. The bounce is slowed until each knock can be seen, and a long
// flight is hurried along.
import ./drop { Drop, drop_height }
import ./flight { Flight, Point }

pub type Scene =
  | poised
  | falling(height: F64)
  | knocking(collision: Size)
  | flying(time: Size)
  | landed

const fall_seconds = 0.75

// The scene at this many seconds after letting go.
pub fn scene_at(drop: Drop, seconds: F64) -> Scene {
  if seconds < fall_seconds {
    return :falling(drop_height * (1.0 - (seconds / fall_seconds).powi(2)))
  }

  knocks = F64(drop.bounce.collisions.size)
  bounce_seconds = min(0.2 * knocks, 1.5)
  bounced = (seconds - fall_seconds) / bounce_seconds
  if bounced < 1.0 { return :knocking(whole(bounced * knocks)) }

  flight_scene(drop.pea(), seconds - fall_seconds - bounce_seconds)
}

// Each target is about twice as high as the last. So the pea's height is made to double at a steady
// rate, which gives them all a turn in the picture, and it then eases into its peak.
fn flight_scene(pea: Flight, seconds: F64) -> Scene {
  (rise_ms, fall_ms) = (F64(pea.peak_time()), F64(pea.duration) - F64(pea.peak_time()))
  growth = (1.0 + pea.peak().y / 16.0).ln()
  rise_seconds = 0.2 + 1.3 * growth
  if seconds < rise_seconds {
    eased = 1.0 - (1.0 - seconds / rise_seconds).powi(2)
    share_of_height = min((growth * eased).expm1() / growth.expm1(), 1.0)
    return :flying(whole(rise_ms * (1.0 - (1.0 - share_of_height).sqrt())))
  }

  fallen = (seconds - rise_seconds) / (fall_ms / 1000.0).clamp(0.3, 2.5)
  if fallen < 1.0 { :flying(whole(rise_ms + fallen * fall_ms)) } else { :landed }
}

fn whole(number: F64) -> Size { number.floor().to_int_clamped().to_size_clamped() }

pub fn Scene.is_under_way(self) -> Bool { self is not (:poised | :landed) }

// How much of a flight has been flown. Between drops, that's all of it.
pub fn Scene.time_into(self, flight: Flight) -> Size {
  match self {
    :falling(_) | :knocking(_) => 0
    :flying(time) => time
    :poised | :landed => flight.duration
  }
}

// Where the ball at this level is.
pub fn Scene.place(self, played: Drop, level: Size) -> Point {
  (balls, flight) = (played.stack.with_pea(), played.flights[level])
  match self {
    :poised => drop.stacked_at(balls, level, played.lean, drop_height)
    :falling(height) => drop.stacked_at(balls, level, played.lean, height)
    else => flight.at(@time_into(flight)).plus(Point { x: 1.0, y: 0.0 }, @spill(played, level))
  }
}

// How far aside each ball under the pea ends up, in feet.
const spills = [-2.6, 2.4, -4.6, 4.5, -6.2]

// This is only for show. Without it, the balls of an upright stack would all land in one heap.
fn Scene.spill(self, played: Drop, level: Size) -> F64 {
  if level == played.stack.balls.size { return 0.0 }
  settled = min(max(played.flights[level].duration, 700), played.pea().duration)
  spills[level] * min(F64(@time_into(played.pea())) / F64(max(settled, 1)), 1.0)
}
