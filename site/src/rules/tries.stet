// The player's best try at each dare.
import json { Json }

import ./balls { Ball }
import ./dares { Dare }
import ./drop { Drop, Lean }
import ./stack { Stack }
import ./verdict { Verdict }

// A drop that kept a dare's terms, and wasn't a dud.
pub type Try {
  pub readonly dare: Dare,
  pub readonly stack: Stack,
  pub readonly lean: Lean,
  pub readonly verdict: Verdict,
}
  // Dropping it again gives the verdict that it shows.
  claim @verdict == Verdict.of(@dare, Drop(@stack, @lean))
  claim @verdict == :won or (@verdict is :missed(_, feet) and feet >= 1)

pub fn Try.of(dare: Dare, stack: Stack, lean: Lean) -> Try? {
  claim (result is none) == (Verdict.of(dare, Drop(stack, lean)) is (:against_terms | :dud))
  claim if result is some(made) {
    made.dare == dare and made.stack == stack and made.lean == lean
  }

  verdict = Verdict.of(dare, Drop(stack, lean))
  if verdict is (:against_terms | :dud) { return none }
  Try { dare, stack, lean, verdict }
}

// A miss is by a foot at least, so a win is nearer than any.
fn Try.feet_off(self) -> Int {
  if @verdict is :missed(_, feet) { feet } else { 0 }
}

data Setup is Json { balls: List<Ball>, lean: Lean }

// No verdict is saved. Each is worked out again from its drop, so it can't differ from that drop's.
pub type Tries { setups: Map<Dare, Setup> = Map() }
pub Tries is Json

pub fn Tries.new() -> Tries {
  claim every dare: Dare { result.best(dare) is none }

  Tries {}
}

pub fn Tries.best(self, dare: Dare) -> Try? {
  claim if result is some(best) { best.dare == dare }

  setup = try @setups.get(dare)
  Try.of(dare, Stack.of(setup.balls), setup.lean)
}

// The first win stays. Otherwise it takes a win, or a miss with a smaller figure.
spec fn beats(latest: Verdict, best: Verdict) -> Bool {
  best is :missed(_, best_feet)
    and (latest == :won or (latest is :missed(_, feet) and feet < best_feet))
}

pub fn Tries.add(edit self, latest: Try) {
  claim if (old self).best(latest.dare) is some(best) and not beats(latest.verdict, best.verdict) {
    identical(self, old self)
  } else {
    @best(latest.dare) == latest
  }

  claim every dare: Dare { dare == latest.dare or @best(dare) == (old self).best(dare) }

  // No best try is lost or worsened.
  claim every dare: Dare {
    if (old self).best(dare) is some(was) {
      @best(dare) is some(now)
        and now.feet_off() <= was.feet_off()
        and (was.verdict != :won or now == was)
    }
  }

  if @best(latest.dare) is some(best) and best.feet_off() <= latest.feet_off() { return }
  @setups[latest.dare] = Setup { balls: latest.stack.balls, lean: latest.lean }
}
