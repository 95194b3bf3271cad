// One go: a leaning stack falls on the millstone, bounces, and scatters.
//
// The stone is tipped to face the stack squarely. So the collisions only change the speed along the
// stack's line, and each ball keeps the small part of its fall that was across that line.
import ./balls { Ball }
import ./bounce { Bounce }
import ./column
import ./flight { Flight, Point, gravity }
import ./stack { Stack }

// In feet, and feet per second.
pub const drop_height = 6.0
pub const fall_speed: F64 = (2.0 * gravity * drop_height).sqrt()

// A lean is counted in half degrees, and east is positive.
pub const most_lean = 24
pub type Lean = Int where -most_lean <= it <= most_lean

pub fn degrees(lean: Lean) -> F64 { F64(lean) / 2.0 }

pub fn lean_text(lean: Lean) -> Text {
  if lean == 0 { return "upright" }
  "{degrees(lean).abs().to_fixed(1)}° {if lean < 0 { "west" } else { "east" }}"
}

// A step of one foot up the stack's line.
pub fn upward(lean: Lean) -> Point {
  angle = degrees(lean).to_radians()
  Point { x: angle.sin(), y: angle.cos() }
}

// Where a ball's center is while the stack holds together, with its foot at this height.
pub fn stacked_at(balls: [Ball], level: Size, lean: Lean, height: F64) -> Point {
  along = balls[..level].sum(ball => 2.0 * ball.radius()) + balls[level].radius()
  Point { x: 0.0, y: height }.plus(upward(lean), along)
}

// There's a flight for each ball, from the bottom up, and the pea's is the last.
pub type Drop {
  pub readonly stack: Stack,
  pub readonly lean: Lean,
  pub readonly bounce: Bounce,
  pub readonly flights: List<Flight>,
}
  // The bounce is of the player's stack, with the pea on top.
  claim @bounce.start.balls() == @stack.balls + [Ball.pea] and @bounce.start.is_landing()
  claim @bounce.end().bodies[@stack.balls.size].ball == :pea
  // Each ball flies off from its place in that stack, at the speed that the bounce left it with.
  claim @flights.size == @stack.balls.size + 1
  claim every level, flown in @flights {
    identical(flown, launch(@stack, level, @lean, @bounce.end().bodies[level].speed))
  }

pub fn Drop.new(stack: Stack, lean: Lean) -> Drop {
  claim result.stack == stack and result.lean == lean

  bounce = Bounce.of(stack.with_pea())
  var flights = List<Flight>()
  for level, body in bounce.end().bodies { flights.push(launch(stack, level, lean, body.speed)) }

  Drop { stack, lean, bounce, flights }
}

// The flight of the ball at this level, if it leaves the bounce at this speed.
fn launch(stack: Stack, level: Size, lean: Lean, speed: Int) -> Flight {
  require level <= stack.balls.size

  balls = stack.with_pea()
  Flight(stacked_at(balls, level, lean, 0.0), velocity(speed, lean), balls[level].radius())
}

// A speed from the bounce, in feet per second.
fn along_line(speed: Int, lean: Lean) -> F64 {
  F64(speed) / F64(column.landing_speed) * fall_speed * upward(lean).y
}

fn velocity(speed: Int, lean: Lean) -> Point {
  up = upward(lean)
  slide = fall_speed * up.x
  Point { x: up.y * slide, y: -up.x * slide }.plus(up, along_line(speed, lean))
}

pub fn Drop.pea(self) -> Flight {
  spec top = @stack.balls.size
  claim identical(result, launch(@stack, top, @lean, @bounce.end().bodies[top].speed))

  @flights[@flights.size - 1]
}

// A speed from the bounce, in miles an hour.
pub fn Drop.mph(self, speed: Int) -> F64 { along_line(speed, @lean) * 3600.0 / 5280.0 }
