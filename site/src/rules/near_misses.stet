// The rings that the pea only just missed.
import ./flight { Flight }
import ./landmarks { Target }
import ./sightings { Approach, Sighting }

// The moment is when the pea was closest, in nanoseconds from the bounce. It may have been under
// the ring, and not yet have passed the target.
pub data NearMiss { target: Target, moment: Size, feet: Int, had_passed_target: Bool }

// Each ring that the pea was never in, but came within that ring's radius of, lowest first.
pub fn along(pea: Flight, seen: [Sighting]) -> List<NearMiss> {
  Target.all.filter_map(target => near_miss(pea, seen, target))
}

fn near_miss(pea: Flight, seen: [Sighting], target: Target) -> NearMiss? {
  if seen.any(sighting => sighting.sight == :ringed(target)) { return none }
  closest = sightings.closest_approach(pea, target.ring())
  if closest.distance <= 2.0 * target.ring_radius {
    moment = closest.moment
    had_passed_target = seen.any(it => it.sight == :rose_past(target) and it.moment <= moment)
    NearMiss { target, moment, feet: feet_off(closest, target), had_passed_target }
  } else {
    none
  }
}

// How far a ring was missed by, for her tale and for a dare alike.
pub fn feet_off(closest: Approach, target: Target) -> Int {
  max((closest.distance - target.ring_radius).round().to_int_clamped(), 1)
}
