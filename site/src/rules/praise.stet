// What a drop is praised for.
import ./flight { whole_feet }
import ./landmarks { Target }
import ./record { Record }
import ./tale { Tale }

pub data Praise { is_record: Bool, ribbons: List<Target>, completes_set: Bool }

// `before` is what the player had as the drop was let go, and `held` is what they have now. Another
// tab may have changed that in any way since the drop was counted.
pub fn Praise.of(tale: Tale, before: Record, held: Record) -> Praise {
  proved require not tale.pea.is_dud()

  claim result.is_record == (held.feet == whole_feet(tale.pea.peak().y) and held.feet > before.feet)
  claim every target: Target {
    result.ribbons.has(target) == (is_won(tale, before, target) and held.ribbons.has(target))
  }

  claim result.completes_set
    == ((any target: Target { is_won(tale, before, target) })
      and (every target: Target { held.ribbons.has(target) }))

  // Nothing is said of ribbons to a player who has none, or whose pea hit no ring.
  claim if held.ribbons.is_empty() or not tale.lines.any(line => line.is_hit()) {
    result.ribbons.is_empty() and not result.completes_set
  }

  feet = tale.pea.peak_feet()
  ribbons = held.ribbons.filter(it => tale.tells(:ringed(it)) and not before.ribbons.has(it))
  Praise {
    is_record: feet > before.feet and feet == held.feet,
    completes_set: not ribbons.is_empty() and Target.all.all(target => held.ribbons.has(target)),
    ribbons,
  }
}

spec fn is_won(tale: Tale, before: Record, target: Target) -> Bool {
  tale.tells(:ringed(target)) and not before.ribbons.has(target)
}
