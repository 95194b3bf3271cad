// What the picture shows. The ground stays put, and the camera backs away to take in more sky.
import ./flight { Point }

// In the picture's own units, which run rightward and downward.
pub const width = 700.0
pub const height = 700.0
pub const ground = 630.0

// `east` is in the middle of the picture, and `span` is the feet from the ground to its top.
pub data Camera { east: F64, span: F64 }

pub const close_up = Camera { east: -2.8, span: 23.0 }

pub fn Camera.scale(self) -> F64 { ground / @span }

pub fn Camera.place(self, point: Point) -> Point {
  Point { x: width / 2.0 + (point.x - @east) * @scale(), y: ground - point.y * @scale() }
}

// From 0 in the yard to about 1 among the clouds.
pub fn Camera.loftiness(self) -> F64 { (@span / close_up.span).ln() / 5.8 }

// A view of both the yard and this point, with room to spare.
pub fn framing(point: Point) -> Camera {
  span = max(close_up.span, max(point.y * 1.33, point.x.abs() * 1.33 + 12.0))
  Camera { east: close_up.east + point.x / 2.0, span }
}

// Glides toward a goal. The pan keeps pace with the zoom, so the yard stays in the picture.
pub fn Camera.toward(self, goal: Camera, seconds: F64) -> Camera {
  zoom = (goal.span / @span).ln()
  pan = goal.east / goal.span - @east / @span
  if zoom.abs() + pan.abs() < 0.002 { return goal }
  share = 1.0 - (-6.0 * seconds).exp()
  span = @span * (zoom * share).exp()
  Camera { east: (@east / @span + pan * share) * span, span }
}

test "a framed point and the millstone are both in the picture" (east: i16, up: u16) {
  point = Point { x: F64(east) / 8.0, y: F64(up) / 8.0 }
  for shown in [point, Point { x: 0.0, y: 0.0 }] {
    placed = framing(point).place(shown)
    expect 0.0 < placed.x < width and 0.0 < placed.y < height
  }
}

test "a pea just past the pump is in the picture" {
  pea = Point { x: 9.5, y: 0.0 }
  expect framing(pea).place(pea).x < width
}
