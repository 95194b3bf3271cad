// What the player has to show for all their drops.
import json { Json }

import ./balls { Ball }
import ./drop { Lean }
import ./flight { whole_feet }
import ./landmarks { Target }
import ./sightings { ever_passes, really_happened }
import ./tale { Tale }

// The tallest bounce, what made it, and the targets whose rings have been flown through.
pub data Record is Json {
  feet: Int = 0,
  balls: List<Ball> = [],
  lean: Lean = 0,
  ribbons: List<Target> = [],
}

pub fn Record.has_cleared(self, target: Target) -> Bool { @feet >= target.height }
pub fn Record.cleared_count(self) -> Int { Target.all.count(target => @has_cleared(target)) }
pub fn Record.ribbon_count(self) -> Int { Target.all.count(target => @ribbons.has(target)) }

// Counts the drop that this tale is of. A dud is never counted.
pub fn Record.add(edit self, tale: Tale) {
  proved require not tale.pea.is_dud()
  spec pea = tale.pea

  // The record is the tallest bounce so far, with the stack and the lean that first made it.
  claim @feet == max(old @feet, whole_feet(pea.peak().y))
  claim if @feet > old @feet {
    @balls == tale.played.stack.balls and @lean == tale.played.lean
  } else {
    @balls == old @balls and @lean == old @lean
  }

  // It's never raised to a height that the pea didn't reach.
  claim if @feet > old @feet and 0.0 <= pea.peak().y < 1e15 {
    any time in 0..=pea.duration { F64(@feet) <= pea.at(time).y }
  }

  // No ribbon is lost or withheld, and one is given only for a ring that the pea was really in.
  claim every target: Target {
    if (old @ribbons).has(target) or ever_passes(pea, :ringed(target)) { @ribbons.has(target) }
  }

  claim every target in @ribbons {
    (old @ribbons).has(target) or any line in tale.lines {
      line.event is :passed(sighting)
        and sighting.sight == :ringed(target)
        and really_happened(pea, sighting)
    }
  }

  claim every target: Target {
    @ribbons.has(target) == ((old @ribbons).has(target) or tale.tells(:ringed(target)))
  }

  // A near miss wins nothing.
  claim every line in tale.lines {
    if line.event is :missed(miss) { @ribbons.has(miss.target) == (old @ribbons).has(miss.target) }
  }

  prove identical(pea.peak(), pea.at(min(pea.peak_time(), pea.duration)))
  prove every target: Target {
    if ever_passes(pea, :ringed(target)) { tale.tells(:ringed(target)) }
  }

  feet = tale.pea.peak_feet()
  if feet > @feet {
    (@feet, @balls, @lean) = (feet, tale.played.stack.balls, tale.played.lean)
  }

  @ribbons = Target.all.filter(target => @ribbons.has(target) or tale.tells(:ringed(target)))
}
