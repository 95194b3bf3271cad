fn drop_on(edit tries: Tries, dare: Dare, balls: [Ball], lean: Lean) {
  if Try.of(dare, Stack.of(balls), lean) is some(latest) { tries.add(latest) }
}

fn best_verdict(tries: Tries, dare: Dare) -> Text { tries.best(dare)?.verdict.text() else "" }

test "of two misses with the same figure, the earlier stays, whichever side it's on" {
  var tries = Tries()
  drop_on(edit tries, :needle, [:cannonball, :basketball, :yarn, :marble], -24)
  drop_on(edit tries, :needle, [:rubber_bands, :yarn, :golf, :ping_pong], -15)
  expect best_verdict(tries, :needle) == "1 ft too far west"
}

test "a saved try that was tampered with is worth only what its drop is" {
  lone_hand = `["lone_hand", {"balls": ["rubber_bands", "jacks"], "lean": 17, "verdict": "won"}]`
  twos_company = `["twos_company", {"balls": ["bowling", "bowling", "pea", "jacks"], "lean": 0}]`
  var tries = json.decode<Tries>("\{\"setups\": [{lone_hand}, {twos_company}]}")
  expect best_verdict(tries, :lone_hand) == ""
  expect best_verdict(tries, :twos_company) == "13 ft too low"
  drop_on(edit tries, :lone_hand, [:rubber_bands], 0)
  expect best_verdict(tries, :lone_hand) == "Missed the ring by 26 ft"
}

// Among these are wins, ties, duds and drops against the terms, for each kind of goal.
const stacks: List<List<Ball>> = [
  [:rubber_bands],
  [:rubber_bands, :jacks],
  [:bowling, :yarn, :marble, :ping_pong],
  [:yarn, :pumpkin],
]

const tried: List<Dare> = [:lone_hand, :twos_company, :needle]

data Go { dare: u8, stack: u8, lean: Lean }
type Goes = List<Go> where it.size <= 12

test "each best try is the one that a search of all the drops finds, even after saving" (
  goes: Goes,
) {
  var tries = Tries(), history = List<(Dare, Stack, Lean, Verdict)>()
  for go in goes {
    (dare, stack) = (tried[go.dare % 3], Stack.of(stacks[go.stack % 4]))
    drop_on(edit tries, dare, stack.balls, go.lean)
    tries = json.decode<Tries>(json.encode(tries))
    history.push((dare, stack, go.lean, Verdict.of(dare, Drop(stack, go.lean))))
  }

  for dare in Dare.all {
    own = history.filter(it => it.0 == dare)
    misses = own.filter(it => it.3 is :missed(_, _))
    nearest = misses.sorted_by(it => if it.3 is :missed(_, feet) { feet } else { 0 })
    expected = (own.filter(it => it.3 == :won) + nearest).first()
    expect tries.best(dare).map(it => (it.dare, it.stack, it.lean, it.verdict)) == expected
  }
}
