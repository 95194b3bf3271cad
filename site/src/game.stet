// What the player has set up.
import ./lookout
import ./rules/balls { Ball }
import ./rules/camera
import ./rules/landmarks { Target }
import ./rules/drop { Lean }
import ./rules/stack { Stack }

pub var stack = Stack.of([:basketball, :baseball])
pub var lean: Lean = 6

pub fn look_at(target: Target) { lookout.glide_to(camera.framing(target.ring())) }

pub fn set_stack(stack: Stack) {
  @stack = stack
  lookout.glide_to(camera.close_up)
}

pub fn set_lean(lean: Lean) { @lean = lean }

// Moves a ball from the chest to the stack, or back. Returns false if the stack has no room for it.
pub fn toggle(ball: Ball) -> Bool {
  var changed = copy @stack
  if changed.balls.has(ball) { changed.remove(ball) } else if not changed.add(ball) { return false }
  set_stack(changed)
  true
}
