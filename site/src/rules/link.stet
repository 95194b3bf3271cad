// A stack, its lean and a dare, as they're written in a link.
import ./balls { Ball }
import ./dares { Dare }
import ./drop { Lean }
import ./stack { Stack }

pub fn query(stack: Stack, lean: Lean, dare: Dare?) -> Href {
  names = stack.balls.map(ball => ball.name).join("-")
  if dare is some(taken) {
    "?stack={names}&lean={lean}&dare={taken.name}"
  } else {
    "?stack={names}&lean={lean}"
  }
}

// A link can be edited by hand, so whatever doesn't belong in a stack is left out.
pub fn read_stack(text: Str) -> Stack {
  Stack.of(text.split('-').list().filter_map(name => Ball.from_name(name)))
}

pub fn read_lean(text: Str) -> Lean? { Lean.of(try text.to_int()) }

pub proof fn lean_reads_back(lean: Lean) { claim read_lean("{lean}") == some(lean) }
