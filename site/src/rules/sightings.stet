// Which landmarks the pea passed, and when. This is all that the storyteller has to go on.
import ./approach
import ./flight { Flight, Point, nanos_per_ms }
import ./landmarks { Place, Target }

pub type Sight = rose_past(Target) | ringed(Target) | went_past(Place)

const all_sights: List<Sight> = Target.all.map(target => Sight.rose_past(target))
  + Target.all.map(target => Sight.ringed(target))
  + Place.all.map(place => Sight.went_past(place))

// The moment is in nanoseconds from the bounce.
pub data Sighting { sight: Sight, moment: Size }

// Whether a pea at this point has passed the landmark.
pub fn Sight.is_passed_at(self, pea: Point) -> Bool {
  match self {
    :rose_past(target) => pea.y >= F64(target.height)
    :ringed(target) => pea.distance_to(target.ring()) <= target.ring_radius
    :went_past(place) => if place.east > 0.0 { pea.x >= place.east } else { pea.x <= place.east }
  }
}

pub spec fn ever_passes(pea: Flight, sight: Sight) -> Bool {
  any time in 0..=pea.duration { sight.is_passed_at(pea.at(time)) }
}

// The pea was in the air, and had passed the landmark at this moment. It hadn't a nanosecond
// earlier, nor at any whole millisecond before.
pub spec fn really_happened(pea: Flight, sighting: Sighting) -> Bool {
  (sight, moment) = (sighting.sight, sighting.moment)
  moment <= pea.duration * nanos_per_ms
    and sight.is_passed_at(pea.at_moment(moment))
    and (moment == 0 or not sight.is_passed_at(pea.at_moment(moment - 1)))
    and every time in 0..=pea.duration {
      if time * nanos_per_ms < moment { not sight.is_passed_at(pea.at(time)) }
    }
}

pub spec fn leaves_none_out(pea: Flight, seen: [Sighting]) -> Bool {
  every sight: Sight {
    if ever_passes(pea, sight) {
      any sighting in seen { sighting.sight == sight }
    }
  }
}

pub spec fn repeats_none(seen: [Sighting]) -> Bool { seen.all_distinct(sighting => sighting.sight) }

// Everything that the pea passed, in the order that it first did.
pub fn along(pea: Flight) -> List<Sighting> {
  claim every sighting in result { really_happened(pea, sighting) }
  claim every i in 1..result.size { result[i - 1].moment <= result[i].moment }
  claim leaves_none_out(pea, result)
  claim repeats_none(result)

  prove every sight: Sight { all_sights.has(sight) }
  var seen = List<Sighting>()
  for i, sight in all_sights {
    invariant repeats_none(seen)
    invariant every sighting in seen {
      really_happened(pea, sighting) and all_sights[..i].has(sighting.sight)
    }

    invariant every done in all_sights[..i] {
      if ever_passes(pea, done) {
        any sighting in seen { sighting.sight == done }
      }
    }

    if first_sighting(pea, sight) is some(sighting) { seen.push(sighting) }
  }

  seen.sort_by(sighting => sighting.moment)
  seen
}

fn first_sighting(pea: Flight, sight: Sight) -> Sighting? {
  claim if result is none { not ever_passes(pea, sight) }
  claim if result is some(sighting) { sighting.sight == sight and really_happened(pea, sighting) }

  var was = pea.at(0)
  if sight.is_passed_at(was) { return Sighting { sight, moment: 0 } }
  for time in 1..=pea.duration {
    (now, began) = (pea.at(time), (time - 1) * nanos_per_ms)
    if sight.is_passed_at(now) {
      return Sighting { sight, moment: crossing(pea, sight, began, time * nanos_per_ms) }
    }

    // A pea that grazes a ring can be in and out again within the millisecond.
    if sight is :ringed(target)
        and approach.nanos_to_nearest(was, now, target.ring()) is some(nanos)
        and sight.is_passed_at(pea.at_moment(began + nanos)) {
      return Sighting { sight, moment: crossing(pea, sight, began, began + nanos) }
    }

    was = now
  }

  none
}

// The moment between these two at which the pea passes the landmark, found by halving.
fn crossing(pea: Flight, sight: Sight, short: Size, past: Size) -> Size {
  proved require short < past
  proved require not sight.is_passed_at(pea.at_moment(short))
  proved require sight.is_passed_at(pea.at_moment(past))
  claim short < result <= past
  claim sight.is_passed_at(pea.at_moment(result))
  claim not sight.is_passed_at(pea.at_moment(result - 1))

  var low: Size = short, high: Size = past
  while high - low > 1 {
    middle = low + (high - low) / 2
    if sight.is_passed_at(pea.at_moment(middle)) { high = middle } else { low = middle }
  }

  high
}
