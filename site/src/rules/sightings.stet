// Which landmarks the pea passed, and when. This is all that the storyteller has to go on.
import ./flight { Flight, Point, nanos_per_ms }
import ./landmarks { Place, Target }

pub type Sight = rose_past(Target) | ringed(Target) | went_past(Place)

const all_sights: List<Sight> = Target.all.map(target => Sight.rose_past(target))
  + Target.all.map(target => Sight.ringed(target))
  + Place.all.map(place => Sight.went_past(place))

// The moment is in nanoseconds from the bounce.
pub data Sighting { sight: Sight, moment: Size }

// Whether a pea at this point has passed the landmark.
pub fn Sight.is_passed_at(self, pea: Point) -> Bool {
  match self {
    :rose_past(target) => pea.y >= F64(target.height)
    :ringed(target) => pea.distance_to(target.ring()) <= target.ring_radius
    :went_past(place) => if place.east > 0.0 { pea.x >= place.east } else { pea.x <= place.east }
  }
}

pub spec fn ever_passes(pea: Flight, sight: Sight) -> Bool {
  any time in 0..=pea.duration { sight.is_passed_at(pea.at(time)) }
}

// The pea was in the air, and had passed the landmark at this moment. It hadn't a nanosecond
// earlier, nor at any whole millisecond before.
pub spec fn really_happened(pea: Flight, sighting: Sighting) -> Bool {
  (sight, moment) = (sighting.sight, sighting.moment)
  moment <= pea.duration * nanos_per_ms
    and sight.is_passed_at(pea.at_moment(moment))
    and (moment == 0 or not sight.is_passed_at(pea.at_moment(moment - 1)))
    and every time in 0..=pea.duration {
      if time * nanos_per_ms < moment { not sight.is_passed_at(pea.at(time)) }
    }
}

pub spec fn leaves_none_out(pea: Flight, seen: [Sighting]) -> Bool {
  every sight: Sight {
    if ever_passes(pea, sight) {
      any sighting in seen { sighting.sight == sight }
    }
  }
}

pub spec fn repeats_none(seen: [Sighting]) -> Bool { seen.all_distinct(sighting => sighting.sight) }

// Everything that the pea passed, in the order that it first did.
pub fn along(pea: Flight) -> List<Sighting> {
  claim every sighting in result { really_happened(pea, sighting) }
  claim every i in 1..result.size { result[i - 1].moment <= result[i].moment }
  claim leaves_none_out(pea, result)
  claim repeats_none(result)

  prove every sight: Sight { all_sights.has(sight) }
  var seen = List<Sighting>()
  for i, sight in all_sights {
    invariant repeats_none(seen)
    invariant every sighting in seen {
      really_happened(pea, sighting) and all_sights[..i].has(sighting.sight)
    }

    invariant every done in all_sights[..i] {
      if ever_passes(pea, done) {
        any sighting in seen { sighting.sight == done }
      }
    }

    if first_sighting(pea, sight) is some(sighting) { seen.push(sighting) }
  }

  seen.sort_by(sighting => sighting.moment)
  seen
}

fn first_sighting(pea: Flight, sight: Sight) -> Sighting? {
  claim if result is none { not ever_passes(pea, sight) }
  claim if result is some(sighting) { sighting.sight == sight and really_happened(pea, sighting) }

  var was = pea.at(0)
  if sight.is_passed_at(was) { return Sighting { sight, moment: 0 } }
  for time in 1..=pea.duration {
    (now, began) = (pea.at(time), (time - 1) * nanos_per_ms)
    if sight.is_passed_at(now) {
      return Sighting { sight, moment: crossing(pea, sight, began, time * nanos_per_ms) }
    }

    // A pea that grazes a ring can be in and out again within the millisecond.
    if sight is :ringed(target)
        and nanos_to_nearest(was, now, target.ring()) is some(nanos)
        and sight.is_passed_at(pea.at_moment(began + nanos)) {
      return Sighting { sight, moment: crossing(pea, sight, began, began + nanos) }
    }

    was = now
  }

  none
}

// How far the pea's center is from a point, at this many nanoseconds from the bounce.
pub data Approach { moment: Size, distance: F64 }

// The nearest that the pea comes to a point, in all its flight.
pub fn closest_approach(pea: Flight, point: Point) -> Approach {
  claim result.moment <= pea.duration * nanos_per_ms
  claim identical(result.distance, pea.at_moment(result.moment).distance_to(point))
  claim every time in 0..=pea.duration { not (pea.at(time).distance_to(point) < result.distance) }

  var closest = approach_at(pea, point, 0), was_closing = pea.is_closing_on(point, 0)
  for time in 1..=pea.duration {
    (began, ended) = ((time - 1) * nanos_per_ms, time * nanos_per_ms)
    is_closing = pea.is_closing_on(point, ended)
    if was_closing and not is_closing {
      closest = closer(closest, approach_at(pea, point, turning(pea, point, began, ended)))
    }

    closest = closer(closest, approach_at(pea, point, ended))
    was_closing = is_closing
  }

  closest
}

fn approach_at(pea: Flight, point: Point, moment: Size) -> Approach {
  Approach { moment, distance: pea.at_moment(moment).distance_to(point) }
}

fn closer(earlier: Approach, later: Approach) -> Approach {
  if later.distance < earlier.distance { later } else { earlier }
}

// The moment between these two at which the pea stops closing on a point, found by halving.
fn turning(pea: Flight, point: Point, closing: Size, leaving: Size) -> Size {
  claim result <= leaving

  var low: Size = closing, high: Size = leaving
  while high - low > 1 {
    middle = low + (high - low) / 2
    if pea.is_closing_on(point, middle) { low = middle } else { high = middle }
  }

  high
}

// How far into a millisecond's travel the pea is nearest to a point, unless that's at either end.
// So short a stretch of its path is as good as straight.
fn nanos_to_nearest(from: Point, to: Point, point: Point) -> Int? {
  claim if result is some(nanos) { 0 < nanos < nanos_per_ms }

  (east, up) = (to.x - from.x, to.y - from.y)
  (toward, whole) = ((point.x - from.x) * east + (point.y - from.y) * up, east * east + up * up)
  if toward <= 0.0 or toward >= whole { return none }
  (toward / whole * F64(nanos_per_ms)).to_int_clamped(1, nanos_per_ms - 1)
}

// The moment between these two at which the pea passes the landmark, found by halving.
fn crossing(pea: Flight, sight: Sight, short: Size, past: Size) -> Size {
  proved require short < past
  proved require not sight.is_passed_at(pea.at_moment(short))
  proved require sight.is_passed_at(pea.at_moment(past))
  claim short < result <= past
  claim sight.is_passed_at(pea.at_moment(result))
  claim not sight.is_passed_at(pea.at_moment(result - 1))

  var low: Size = short, high: Size = past
  while high - low > 1 {
    middle = low + (high - low) / 2
    if sight.is_passed_at(pea.at_moment(middle)) { high = middle } else { low = middle }
  }

  high
}
