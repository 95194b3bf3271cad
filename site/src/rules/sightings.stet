// Which landmarks the pea passed, and when. This is all that the storyteller has to go on.
import ./flight { Flight, Point }
import ./landmarks { Place, Target }

pub type Sight = rose_past(Target) | ringed(Target) | went_past(Place)

const all_sights: List<Sight> = Target.all.map(target => Sight.rose_past(target))
  + Target.all.map(target => Sight.ringed(target))
  + Place.all.map(place => Sight.went_past(place))

// The time is in milliseconds from the bounce.
pub data Sighting { sight: Sight, time: Size }

// Whether a pea at this point has passed the landmark.
fn Sight.is_passed_at(self, pea: Point) -> Bool {
  match self {
    :rose_past(target) => pea.y >= F64(target.height)
    :ringed(target) => pea.distance_to(target.ring()) <= target.ring_radius
    :went_past(place) => if place.east > 0.0 { pea.x >= place.east } else { pea.x <= place.east }
  }
}

pub spec fn ever_passes(pea: Flight, sight: Sight) -> Bool {
  any time in 0..=pea.duration { sight.is_passed_at(pea.at(time)) }
}

// The pea was in the air, and had passed the landmark at this moment but not at any before it.
pub spec fn really_happened(pea: Flight, sighting: Sighting) -> Bool {
  sighting.time <= pea.duration
    and sighting.sight.is_passed_at(pea.at(sighting.time))
    and every earlier in 0..sighting.time { not sighting.sight.is_passed_at(pea.at(earlier)) }
}

// Everything that the pea passed, in the order that it first did.
pub fn along(pea: Flight) -> List<Sighting> {
  claim every sighting in result { really_happened(pea, sighting) }
  claim every i in 1..result.size { result[i - 1].time <= result[i].time }
  claim every sight in all_sights {
    if ever_passes(pea, sight) {
      any sighting in result { sighting.sight == sight }
    }
  }

  var seen = all_sights.filter_map(sight => first_sighting(pea, sight))
  seen.sort_by(sighting => sighting.time)
  seen
}

fn first_sighting(pea: Flight, sight: Sight) -> Sighting? {
  claim (result is none) == not ever_passes(pea, sight)
  claim if result is some(sighting) { sighting.sight == sight and really_happened(pea, sighting) }

  for time in 0..=pea.duration {
    if sight.is_passed_at(pea.at(time)) { return Sighting { sight, time } }
  }

  none
}
