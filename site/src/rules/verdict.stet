// How a drop did against a dare.
import ./approach
import ./balls { Ball }
import ./dares { Dare, Goal }
import ./drop { Drop }
import ./flight { Flight, whole_feet }
import ./landmarks { Target }
import ./near_misses
import ./sightings
import ./tale { Tale }
import ./wording

pub type Miss = too_low | too_far_east | too_far_west | off_the_ring
pub type Verdict = against_terms | dud | won | missed(how: Miss, feet: Int)

pub fn Verdict.of(dare: Dare, played: Drop) -> Verdict {
  spec is_kept = keeps_terms(dare, played.stack.balls)

  // It's the first of these that fits.
  claim (result == :against_terms) == not is_kept
  claim (result == :dud) == (is_kept and played.pea().is_dud())
  claim (result == :won) == (is_kept and not played.pea().is_dud() and meets_goal(dare, played))
  claim if result is :missed(how, feet) {
    feet >= 1 and is_off_by(dare.goal, played.pea(), how, feet)
  }

  if not dare.terms.are_kept_by(played.stack) { return :against_terms }
  if played.pea().is_dud() { return :dud }
  judge(dare.goal, played.pea())
}

// Heights and landings go by whole feet, as her ending does, and rings by what she has to go on.
fn judge(goal: Goal, pea: Flight) -> Verdict {
  match goal {
    :clear(target) => {
      up = pea.peak_feet()
      if up < target.height { return :missed(:too_low, target.height - up) }
    }
    :land(west_end, east_end) => {
      spot = pea.landing().x
      east = if spot < 0.0 { -whole_feet(spot) } else { whole_feet(spot) }
      if east < west_end { return :missed(:too_far_west, west_end - east) }
      if east > east_end { return :missed(:too_far_east, east - east_end) }
    }
    :ring(target) => if not sightings.along(pea).any(seen => seen.sight == :ringed(target)) {
      closest = approach.closest_approach(pea, target.ring())
      return :missed(:off_the_ring, near_misses.feet_off(closest, target))
    }
  }

  :won
}

// These two spell the dares out again, so that a slip in their table doesn't go unnoticed.
spec fn keeps_terms(dare: Dare, balls: [Ball]) -> Bool {
  match dare {
    :lone_hand => balls.size <= 1
    :twos_company => balls.size <= 2
    :pocketful => balls.sum(ball => ball.weight) <= 16 * 100
    :pumpkin_pie => balls.has(:pumpkin)
    :needle => balls.has(:yarn)
    :topsy_turvy => balls.size > 0 and balls[0] == :ping_pong
    :noon_express => balls.size <= 3
    :big_gun => balls.has(:cannonball)
  }
}

spec fn meets_goal(dare: Dare, played: Drop) -> Bool {
  up = whole_feet(played.pea().peak().y)
  match dare {
    :lone_hand => Tale.of(played).tells(:ringed(:barn))
    :twos_company => up >= Target.steeple.height
    :pocketful => Tale.of(played).tells(:ringed(:pine))
    :pumpkin_pie => up >= Target.geese.height
    :needle => -92 <= feet_east(played.pea()) <= -88
    :topsy_turvy => up >= Target.kite.height
    :noon_express => 415 <= feet_east(played.pea()) <= 425
    :big_gun => Tale.of(played).tells(:ringed(:mountain))
  }
}

spec fn feet_east(pea: Flight) -> Int {
  whole_feet(pea.landing().x) * (if pea.landing().x < 0.0 { -1 } else { 1 })
}

// Making up a miss's figure would bring the pea just to the height, or to the range's nearer end.
spec fn is_off_by(goal: Goal, pea: Flight, how: Miss, feet: Int) -> Bool {
  east = feet_east(pea)
  match goal {
    :clear(target) => how == :too_low and whole_feet(pea.peak().y) + feet == target.height
    :land(west_end, east_end) => (how == :too_far_west and east + feet == west_end)
      or (how == :too_far_east and east - feet == east_end)
    :ring(_) => how == :off_the_ring
  }
}

// She never says "Thud" of a drop that won or was measured, and always does of one that's "A dud".
pub proof fn agrees_on_duds(dare: Dare, played: Drop) {
  claim Verdict.of(dare, played) == :against_terms
    or (Verdict.of(dare, played) == :dud) == (Tale.of(played).ending == wording.thud)
}

// No height is won unless she tells of the pea getting as high as that target.
pub proof fn agrees_on_heights(dare: Dare, played: Drop) {
  claim if Verdict.of(dare, played) == :won
      and dare.goal is :clear(target)
      and 0.0 <= played.pea().peak().y < 1e15 {
    Tale.of(played).tells(:rose_past(target))
  }

  pea = played.pea()
  prove identical(pea.peak(), pea.at(min(pea.peak_time(), pea.duration)))
  if dare.goal is :clear(target)
      and 0.0 <= pea.peak().y < 1e15
      and whole_feet(pea.peak().y) >= target.height {
    prove F64(target.height) <= pea.peak().y
    prove sightings.ever_passes(pea, :rose_past(target))
  }
}

// A near miss never wins its ring's dare, and a verdict that has a figure has hers.
pub proof fn agrees_on_near_misses(dare: Dare, played: Drop) {
  claim every line in Tale.of(played).lines {
    if line.event is :missed(miss) and dare.goal == :ring(miss.target) {
      Verdict.of(dare, played) is (:against_terms | :dud)
        or Verdict.of(dare, played) == :missed(:off_the_ring, miss.feet)
    }
  }
}

pub fn Verdict.text(self) -> Text {
  match self {
    :against_terms => "Against the terms"
    :dud => "A dud"
    :won => "Dare won!"
    :missed(:too_low, feet) => "{feet.with_commas()} ft too low"
    :missed(:too_far_east, feet) => "{feet.with_commas()} ft too far east"
    :missed(:too_far_west, feet) => "{feet.with_commas()} ft too far west"
    :missed(:off_the_ring, feet) => "Missed the ring by {feet.with_commas()} ft"
  }
}
