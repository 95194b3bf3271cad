// The player's moves. A drop begins in `let_go`, and ends in `end_drop` and nowhere else. Each move
// is whole, so a view never has to make two of them in the right order.
import ./frames
import ./judging
import ./lookout
import ./playback
import ./prizes
import ./rules/balls { Ball }
import ./rules/camera
import ./rules/dares { Dare }
import ./rules/drop { Drop, Lean }
import ./rules/landmarks { Target }
import ./rules/stack { Stack }
import ./setup
import ./sound

pub fn let_go() {
  if playback.scene.is_under_way() { return }
  sound.wake()
  playback.begin(Drop(setup.stack, setup.lean))
  tale = playback.latest_tale()
  judging.judge(tale.played, setup.dare)
  prizes.count(tale, setup.dare)
  if frames.prefers_stillness() { end_drop() }
}

task play {
  run while playback.scene.is_under_way()
  restart on playback.latest

  await playback.play_to_landing()
  end_drop(is_cut_short: false)
}

// Ends the drop that's under way, if there is one. It wins the same whether or not it was watched.
pub fn end_drop(is_cut_short: Bool = true) {
  if not playback.scene.is_under_way() { return }
  playback.show_landed(is_cut_short)
  prizes.award()
  if judging.verdict == :won { sound.fanfare() }
}

// The verdict goes first, so that a win gets no fanfare.
fn end_drop_and_clear_verdict() {
  judging.clear_verdict()
  end_drop()
}

pub fn set_stack(stack: Stack) {
  end_drop()
  build(stack, setup.lean)
}

// Moves a ball from the chest to the stack, or back. Returns false if the stack has no room for it.
pub fn toggle(ball: Ball) -> Bool {
  var changed = copy setup.stack
  if changed.balls.has(ball) { changed.remove(ball) } else if not changed.add(ball) { return false }
  set_stack(changed)
  true
}

// The camera stays where it is, so that the next shot can be aimed by the last one's trail.
pub fn set_lean(lean: Lean) {
  end_drop()
  setup.set_lean(lean)
  playback.show_poised()
}

// Takes a dare, or with none puts it down.
pub fn set_dare(dare: Dare?) {
  end_drop_and_clear_verdict()
  setup.set_dare(dare)
  if dare is some(taken) { lookout.glide_to(camera.framing(taken.goal.spot())) }
}

task show_linked_dare {
  if setup.dare is some(linked) { lookout.cut_to(camera.framing(linked.goal.spot())) }
}

// These two end the drop before they see what's best, since that drop may be about to be.
pub fn rebuild_record() {
  end_drop()
  build(Stack.of(prizes.record.balls), prizes.record.lean)
}

pub fn rebuild_best_try(dare: Dare) {
  end_drop_and_clear_verdict()
  if prizes.best_try(dare) is some(best) { build(best.stack, best.lean) }
  set_dare(dare)
}

// The prizes go first, so that a drop in mid-air is praised for none of them.
pub fn start_over() {
  prizes.forget()
  end_drop_and_clear_verdict()
  show_stack()
}

pub fn look_at(target: Target) {
  end_drop()
  lookout.glide_to(camera.framing(target.ring()))
}

pub fn look_at_stack() {
  end_drop()
  show_stack()
}

fn build(stack: Stack, lean: Lean) {
  setup.set_stack(stack)
  setup.set_lean(lean)
  show_stack()
}

fn show_stack() {
  playback.show_poised()
  lookout.glide_to(camera.close_up)
}
