// A ball in the air, in a county where the air doesn't slow anything down.

// In feet per second per second.
pub const gravity = 32.0

// In feet, east of the millstone and above it.
pub data Point { x: F64, y: F64 }

pub fn Point.plus(self, step: Point, times: F64) -> Point {
  Point { x: @x + step.x * times, y: @y + step.y * times }
}

pub fn Point.distance_to(self, other: Point) -> F64 {
  (east, up) = (other.x - @x, other.y - @y)
  (east * east + up * up).sqrt()
}

// A flight is drawn by the millisecond, but the pea can pass two landmarks in one of those. So the
// moment at which it passes each is counted in nanoseconds.
pub const nanos_per_ms = 1_000_000

// As many milliseconds as can be counted in nanoseconds.
const most_ms = (1 << 56) / nanos_per_ms
pub type Millis = Int where 0 <= it <= most_ms

// The velocity is in feet per second.
pub type Flight { start: Point, pub readonly velocity: Point, pub readonly duration: Millis }

// A flight that lasts until a ball of this radius is on the ground.
pub fn Flight.new(start: Point, velocity: Point, radius: F64) -> Flight {
  landing_speed = max(velocity.y * velocity.y + 2.0 * gravity * (start.y - radius), 0.0).sqrt()
  seconds = (velocity.y + landing_speed) / gravity
  Flight { start, velocity, duration: to_ms(seconds) }
}

fn to_ms(seconds: F64) -> Millis { (seconds * 1000.0).to_int_clamped(0, most_ms) }

// Where the ball's center is. It stays where it lands.
pub fn Flight.at(self, ms: Size) -> Point { @at_moment(min(ms, @duration) * nanos_per_ms) }

pub fn Flight.at_moment(self, nanos: Int) -> Point {
  seconds = F64(nanos) / 1e9
  thrown = @start.plus(@velocity, seconds)
  Point { ..thrown, y: thrown.y - gravity * seconds * seconds / 2.0 }
}

// Whether the ball is getting nearer to a point at this moment.
pub fn Flight.is_closing_on(self, point: Point, nanos: Int) -> Bool {
  (ball, climb) = (@at_moment(nanos), @velocity.y - gravity * F64(nanos) / 1e9)
  (point.x - ball.x) * @velocity.x + (point.y - ball.y) * climb > 0.0
}

// The nearest millisecond to the peak, which is the one at which the ball is highest.
pub fn Flight.peak_time(self) -> Size { to_ms(@velocity.y / gravity + 0.0005) }

pub fn Flight.peak(self) -> Point { @at(@peak_time()) }
pub fn Flight.landing(self) -> Point { @at(@duration) }

// The height that a player is told.
pub fn Flight.peak_feet(self) -> Int { whole_feet(@peak().y) }

// A dud rises less than an inch above where it began.
pub fn Flight.is_dud(self) -> Bool { @peak().y - @start.y < 1.0 / 12.0 }

// How far out and how high the ball has been by this time.
pub fn Flight.reach(self, ms: Size) -> Point {
  Point { x: @at(ms).x, y: @at(min(ms, @peak_time())).y }
}

// A distance as it's reported. It's rounded down, so the pea never seems to reach what it didn't.
pub fn whole_feet(feet: F64) -> Int {
  claim if feet.abs() < 1e15 { F64(result) <= feet.abs() < F64(result) + 1.0 }

  feet.abs().floor().to_int_clamped()
}

test "a ball thrown up at 64 feet a second rises 64 feet, and is back in four seconds" {
  flight = Flight(Point { x: 0.0, y: 1.0 }, Point { x: -5.0, y: 64.0 }, 1.0)
  expect flight.duration == 4_000
  expect flight.peak() == Point { x: -10.0, y: 65.0 }
  expect flight.at(9_000) == Point { x: -20.0, y: 1.0 }
}
