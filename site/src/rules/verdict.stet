// How a drop did against a dare.
import ./dares { Dare, Goal }
import ./drop { Drop }
import ./flight { Flight, whole_feet }
import ./sightings

pub type Miss = too_low | too_far_east | too_far_west | off_the_ring
pub type Verdict = against_terms | dud | won | missed(how: Miss, feet: Int)

pub fn Verdict.of(dare: Dare, played: Drop) -> Verdict {
  if not dare.terms.are_kept_by(played.stack) { return :against_terms }
  if played.pea().is_dud() { return :dud }
  judge(dare.goal, played.pea())
}

// Heights and landings go by whole feet, as her ending does, and rings by what she has to go on.
fn judge(goal: Goal, pea: Flight) -> Verdict {
  match goal {
    :clear(target) => {
      up = whole_feet(pea.peak().y)
      if up < target.height { return :missed(:too_low, target.height - up) }
    }
    :land(west_end, east_end) => {
      spot = pea.landing().x
      east = if spot < 0.0 { -whole_feet(spot) } else { whole_feet(spot) }
      if east < west_end { return :missed(:too_far_west, west_end - east) }
      if east > east_end { return :missed(:too_far_east, east - east_end) }
    }
    :ring(target) => if not sightings.along(pea).any(seen => seen.sight == :ringed(target)) {
      gap = sightings.closest_approach(pea, target.ring()) - target.ring_radius
      return :missed(:off_the_ring, max(gap.round().to_int_clamped(), 1))
    }
  }

  :won
}

pub fn Verdict.text(self) -> Text {
  match self {
    :against_terms => "Against the terms"
    :dud => "A dud"
    :won => "Dare won!"
    :missed(:too_low, feet) => "{feet.with_commas()} ft too low"
    :missed(:too_far_east, feet) => "{feet.with_commas()} ft too far east"
    :missed(:too_far_west, feet) => "{feet.with_commas()} ft too far west"
    :missed(:off_the_ring, feet) => "Missed the ring by {feet.with_commas()} ft"
  }
}
