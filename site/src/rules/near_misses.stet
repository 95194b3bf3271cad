// The rings that the pea only just missed.
import ./approach { Approach, closest_approach }
import ./flight { Flight }
import ./landmarks { Target }
import ./sightings { Sighting }

// The moment is when the pea was closest, in nanoseconds from the bounce. It may have been under
// the ring, and not yet have passed the target.
pub data NearMiss { target: Target, moment: Size, feet: Int, had_passed_target: Bool }

// The pea was never in the ring, but came within the ring's radius of its edge.
pub spec fn nearly_hits(pea: Flight, target: Target) -> Bool {
  not sightings.along(pea).any(seen => seen.sight == :ringed(target))
    and closest_approach(pea, target.ring()).distance <= 2.0 * target.ring_radius
}

// It's at the moment when the pea was closest, and its figure is for that moment.
pub spec fn is_true_of(pea: Flight, miss: NearMiss) -> Bool {
  closest = closest_approach(pea, miss.target.ring())
  nearly_hits(pea, miss.target)
    and miss.moment == closest.moment
    and miss.feet == feet_off(closest, miss.target)
    and miss.had_passed_target == sightings.along(pea)
      .any(seen => seen.sight == :rose_past(miss.target) and seen.moment <= miss.moment)
}

pub fn NearMiss.of(pea: Flight, seen: [Sighting], target: Target) -> NearMiss? {
  proved require seen == sightings.along(pea)
  claim (result is not none) == nearly_hits(pea, target)
  claim if result is some(miss) { miss.target == target and is_true_of(pea, miss) }

  if seen.any(sighting => sighting.sight == :ringed(target)) { return none }
  closest = closest_approach(pea, target.ring())
  if closest.distance <= 2.0 * target.ring_radius {
    moment = closest.moment
    had_passed_target = seen.any(it => it.sight == :rose_past(target) and it.moment <= moment)
    NearMiss { target, moment, feet: feet_off(closest, target), had_passed_target }
  } else {
    none
  }
}

// How far a ring was missed by, for her tale and for a dare alike.
pub fn feet_off(closest: Approach, target: Target) -> Int {
  spec gap = closest.distance - target.ring_radius
  claim result >= 1

  // It's the nearest foot. The prover needs a little room for the rounding of floats.
  claim if 0.0 <= closest.distance < 1e6 {
    if gap < 1.5 { result == 1 } else { gap - 0.500001 <= F64(result) <= gap + 0.500001 }
  }

  max((closest.distance - target.ring_radius).round().to_int_clamped(), 1)
}
