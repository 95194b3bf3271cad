// The player's best try at each dare.
import json { Json }

import ./balls { Ball }
import ./dares { Dare }
import ./drop { Drop, Lean }
import ./stack { Stack }
import ./verdict { Verdict }

// A drop that kept a dare's terms, and wasn't a dud.
pub type Try {
  pub readonly dare: Dare,
  pub readonly stack: Stack,
  pub readonly lean: Lean,
  pub readonly verdict: Verdict,
}

pub fn Try.of(dare: Dare, stack: Stack, lean: Lean) -> Try? {
  verdict = Verdict.of(dare, Drop(stack, lean))
  if verdict is (:against_terms | :dud) { return none }
  Try { dare, stack, lean, verdict }
}

// A miss is by a foot at least, so a win is nearer than any.
fn Try.feet_off(self) -> Int {
  if @verdict is :missed(_, feet) { feet } else { 0 }
}

data Setup is Json { balls: List<Ball>, lean: Lean }

// No verdict is saved. Each is worked out again from its drop, so it can't differ from that drop's.
pub type Tries { setups: Map<Dare, Setup> = Map() }
pub Tries is Json

pub fn Tries.new() -> Tries { Tries {} }

pub fn Tries.best(self, dare: Dare) -> Try? {
  setup = try @setups.get(dare)
  Try.of(dare, Stack.of(setup.balls), setup.lean)
}

pub fn Tries.add(edit self, latest: Try) {
  if @best(latest.dare) is some(best) and best.feet_off() <= latest.feet_off() { return }
  @setups[latest.dare] = Setup { balls: latest.stack.balls, lean: latest.lean }
}
