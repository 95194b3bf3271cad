// A drop is praised only for the prizes that it won, and that the player still holds.
import ./dares { Dare }
import ./flight { whole_feet }
import ./landmarks { Target }
import ./record { Record }
import ./tale { Tale }
import ./tries { Try }

pub type Prize = record(feet: Int) | ribbon(Target) | every_ribbon | dare(Dare)

// `before` is the record as the drop was let go, and `tried` is the drop's try at a dare, if it was
// one. Any new ribbon is a share in having them all. Unlike a ribbon, a dare can be won again.
pub fn won_by(tale: Tale, before: Record, tried: Try?) -> List<Prize> {
  proved require not tale.pea.is_dud()
  claim every target: Target { result.has(:ribbon(target)) == is_won(tale, before, target) }

  ribbons = Target.all.filter(it => tale.tells(:ringed(it)) and not before.ribbons.has(it))
  var won: List<Prize> = ribbons.map(target => Prize.ribbon(target))
  if not ribbons.is_empty() { won.push(:every_ribbon) }
  if tale.pea.peak_feet() > before.feet { won.push(:record(tale.pea.peak_feet())) }
  if tried is some(made) and made.verdict == :won { won.push(:dare(made.dare)) }
  won
}

fn held_in(record: Record, dares_won: [Dare]) -> List<Prize> {
  claim every prize: Prize { result.has(prize) == is_held(record, dares_won, prize) }

  var held: List<Prize> = record.ribbons.map(target => Prize.ribbon(target))
  if Target.all.all(target => record.ribbons.has(target)) { held.push(:every_ribbon) }
  held.push(:record(record.feet))
  held + dares_won.map(dare => Prize.dare(dare))
}

// The record and the dares are the player's now. Another tab may have changed them in any way since
// the drop was counted.
pub fn due(won: [Prize], record: Record, dares_won: [Dare]) -> List<Prize> {
  claim every prize: Prize {
    result.has(prize) == (won.has(prize) and is_held(record, dares_won, prize))
  }

  held_in(record, dares_won).filter(prize => won.has(prize))
}

// What that comes to for each kind of prize.
pub proof fn is_for_what_is_won_and_held(
  tale: Tale,
  before: Record,
  tried: Try?,
  held: Record,
  dares_won: [Dare],
) {
  require not tale.pea.is_dud()

  spec praised = due(won_by(tale, before, tried), held, dares_won)

  claim every feet: Int {
    praised.has(:record(feet))
      == (feet == held.feet
        and held.feet == whole_feet(tale.pea.peak().y)
        and held.feet > before.feet)
  }

  claim every target: Target {
    praised.has(:ribbon(target)) == (is_won(tale, before, target) and held.ribbons.has(target))
  }

  claim praised.has(:every_ribbon)
    == ((any target: Target { is_won(tale, before, target) })
      and (every target: Target { held.ribbons.has(target) }))

  claim every dare: Dare {
    praised.has(:dare(dare))
      == (tried is some(made)
        and made.dare == dare
        and made.verdict == :won
        and dares_won.has(dare))
  }

  // Nothing is said of ribbons to a player who has none, or whose pea hit no ring.
  claim if held.ribbons.is_empty() or not tale.lines.any(line => line.is_hit()) {
    every prize in praised { prize is not (:ribbon(_) | :every_ribbon) }
  }
}

spec fn is_won(tale: Tale, before: Record, target: Target) -> Bool {
  tale.tells(:ringed(target)) and not before.ribbons.has(target)
}

spec fn is_held(record: Record, dares_won: [Dare], prize: Prize) -> Bool {
  match prize {
    :record(feet) => feet == record.feet
    :ribbon(target) => record.ribbons.has(target)
    :every_ribbon => every target: Target { record.ribbons.has(target) }
    :dare(dare) => dares_won.has(dare)
  }
}
