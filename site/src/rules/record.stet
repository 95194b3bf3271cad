// What the player has to show for all their drops.
import json { Json }

import ./balls { Ball }
import ./drop { Drop, Lean }
import ./flight { whole_feet }
import ./landmarks { Target }

// The tallest bounce, what made it, and the targets whose rings have been flown through.
pub data Record is Json {
  feet: Int = 0,
  balls: List<Ball> = [],
  lean: Lean = 0,
  ribbons: List<Target> = [],
}

pub fn Record.has_cleared(self, target: Target) -> Bool { @feet >= target.height }
pub fn Record.cleared_count(self) -> Int { Target.all.count(target => @has_cleared(target)) }
pub fn Record.ribbon_count(self) -> Int { Target.all.count(target => @ribbons.has(target)) }

pub fn Record.add(edit self, drop: Drop, ringed: [Target]) {
  // A poor drop never costs the player anything, and a ribbon is given only for its ring.
  claim @feet >= old @feet
  claim every target: Target {
    @ribbons.has(target) == ((old @ribbons).has(target) or ringed.has(target))
  }

  feet = whole_feet(drop.pea().peak().y)
  if feet > @feet { (@feet, @balls, @lean) = (feet, drop.stack.balls, drop.lean) }
  @ribbons = Target.all.filter(target => @ribbons.has(target) or ringed.has(target))
}
