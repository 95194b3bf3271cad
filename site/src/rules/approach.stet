// When the pea is nearest to a point, which may be between two whole milliseconds.
//
// There are two ways to find that, since neither can do the other's job. A near miss is told at the
// very nanosecond, so `closest_approach` follows the true curve. Seeing whether a ring was grazed
// only takes some moment inside it, so `nanos_to_nearest` makes do with a straight line between two
// points that the caller already has. Following the curve there too made sightings a third slower.
import ./flight { Flight, Point, nanos_per_ms }

// How far the pea's center is from a point, at this many nanoseconds from the bounce.
pub data Approach { moment: Size, distance: F64 }

// The nearest that the pea comes to a point, in all its flight.
pub fn closest_approach(pea: Flight, point: Point) -> Approach {
  claim result.moment <= pea.duration * nanos_per_ms
  claim identical(result.distance, pea.at_moment(result.moment).distance_to(point))
  claim every time in 0..=pea.duration { not (pea.at(time).distance_to(point) < result.distance) }

  var closest = approach_at(pea, point, 0), was_closing = pea.is_closing_on(point, 0)
  for time in 1..=pea.duration {
    (began, ended) = ((time - 1) * nanos_per_ms, time * nanos_per_ms)
    is_closing = pea.is_closing_on(point, ended)
    if was_closing and not is_closing {
      closest = closer(closest, approach_at(pea, point, turning(pea, point, began, ended)))
    }

    closest = closer(closest, approach_at(pea, point, ended))
    was_closing = is_closing
  }

  closest
}

fn approach_at(pea: Flight, point: Point, moment: Size) -> Approach {
  Approach { moment, distance: pea.at_moment(moment).distance_to(point) }
}

fn closer(earlier: Approach, later: Approach) -> Approach {
  if later.distance < earlier.distance { later } else { earlier }
}

// The moment between these two at which the pea stops closing on a point, found by halving.
fn turning(pea: Flight, point: Point, closing: Size, leaving: Size) -> Size {
  claim result <= leaving

  var low: Size = closing, high: Size = leaving
  while high - low > 1 {
    middle = low + (high - low) / 2
    if pea.is_closing_on(point, middle) { low = middle } else { high = middle }
  }

  high
}

// How far into a millisecond's travel the pea is nearest to a point, unless that's at either end.
// So short a stretch of its path is as good as straight.
pub fn nanos_to_nearest(from: Point, to: Point, point: Point) -> Int? {
  claim if result is some(nanos) { 0 < nanos < nanos_per_ms }

  (east, up) = (to.x - from.x, to.y - from.y)
  (toward, whole) = ((point.x - from.x) * east + (point.y - from.y) * up, east * east + up * up)
  if toward <= 0.0 or toward >= whole { return none }
  (toward / whole * F64(nanos_per_ms)).to_int_clamped(1, nanos_per_ms - 1)
}
