// Which landmarks the pea passed, and when. This is all that the storyteller has to go on.
import ./flight { Flight, Point, nanos_per_ms }
import ./landmarks { Place, Target }

pub type Sight = rose_past(Target) | ringed(Target) | went_past(Place)

const all_sights: List<Sight> = Target.all.map(target => Sight.rose_past(target))
  + Target.all.map(target => Sight.ringed(target))
  + Place.all.map(place => Sight.went_past(place))

// The moment is in nanoseconds from the bounce.
pub data Sighting { sight: Sight, moment: Size }

// Whether a pea at this point has passed the landmark.
fn Sight.is_passed_at(self, pea: Point) -> Bool {
  match self {
    :rose_past(target) => pea.y >= F64(target.height)
    :ringed(target) => pea.distance_to(target.ring()) <= target.ring_radius
    :went_past(place) => if place.east > 0.0 { pea.x >= place.east } else { pea.x <= place.east }
  }
}

pub spec fn ever_passes(pea: Flight, sight: Sight) -> Bool {
  any time in 0..=pea.duration { sight.is_passed_at(pea.at(time)) }
}

// The pea was in the air, and had passed the landmark at this moment. It hadn't a nanosecond
// earlier, nor at any whole millisecond before.
pub spec fn really_happened(pea: Flight, sighting: Sighting) -> Bool {
  (sight, moment) = (sighting.sight, sighting.moment)
  moment <= pea.duration * nanos_per_ms
    and sight.is_passed_at(pea.at_moment(moment))
    and (moment == 0 or not sight.is_passed_at(pea.at_moment(moment - 1)))
    and every time in 0..=pea.duration {
      if time * nanos_per_ms < moment { not sight.is_passed_at(pea.at(time)) }
    }
}

// Everything that the pea passed, in the order that it first did.
pub fn along(pea: Flight) -> List<Sighting> {
  claim every sighting in result { really_happened(pea, sighting) }
  claim every i in 1..result.size { result[i - 1].moment <= result[i].moment }
  claim every sight in all_sights {
    if ever_passes(pea, sight) {
      any sighting in result { sighting.sight == sight }
    }
  }

  var seen = all_sights.filter_map(sight => first_sighting(pea, sight))
  seen.sort_by(sighting => sighting.moment)
  seen
}

fn first_sighting(pea: Flight, sight: Sight) -> Sighting? {
  claim (result is none) == not ever_passes(pea, sight)
  claim if result is some(sighting) { sighting.sight == sight and really_happened(pea, sighting) }

  for time in 0..=pea.duration {
    if not sight.is_passed_at(pea.at(time)) { continue }
    if time == 0 { return Sighting { sight, moment: 0 } }
    moment = crossing(pea, sight, (time - 1) * nanos_per_ms, time * nanos_per_ms)
    return Sighting { sight, moment }
  }

  none
}

// The moment between these two at which the pea passes the landmark, found by halving.
fn crossing(pea: Flight, sight: Sight, short: Size, past: Size) -> Size {
  proved require short < past
  proved require not sight.is_passed_at(pea.at_moment(short))
  proved require sight.is_passed_at(pea.at_moment(past))
  claim short < result <= past
  claim sight.is_passed_at(pea.at_moment(result))
  claim not sight.is_passed_at(pea.at_moment(result - 1))

  var low: Size = short, high: Size = past
  while high - low > 1 {
    middle = low + (high - low) / 2
    if sight.is_passed_at(pea.at_moment(middle)) { high = middle } else { low = middle }
  }

  high
}
