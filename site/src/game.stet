// What the player has set up, and the drop that's playing or was played last.
import router

import ./frames
import ./lookout
import ./prizes
import ./rules/balls { Ball }
import ./rules/camera
import ./rules/dares { Dare }
import ./rules/drop { Drop, Lean }
import ./rules/flight { Flight }
import ./rules/landmarks { Target }
import ./rules/link
import ./rules/pacing { Scene }
import ./rules/stack { Stack }
import ./rules/tale { Line, Tale }
import ./rules/verdict { Verdict }
import ./sound

pub var stack = link.read_stack(router.query("stack") else "basketball-baseball")
pub var lean: Lean = link.read_lean(router.query("lean") else "") else 6
pub var dare = Dare.from_name(router.query("dare") else "")
pub var scene = Scene.poised
pub var latest: Drop? = none
pub var was_cut_short = false

// Whether the latest drop was let go on a dare, and how it did, unless that's been cleared since.
pub var was_dared = false
var judged: Verdict? = none
pub live verdict = if @scene.is_under_way() or @is_win_given_up { none } else { @judged }

// Another tab can start over at any time.
live is_win_given_up = @judged == :won and @dare is some(dare) and not prizes.has_won(dare)

// The flight before the latest, whose trail is left up to aim by.
pub var earlier: Flight? = none

// The balls in the picture are the latest drop's, until the player begins to set up another.
pub live pictured = if @scene != :poised and @latest is some(latest) {
  latest
} else {
  Drop(@stack, @lean)
}

pub live tale = @latest.map(played => Tale.of(played))

// The lines of the tale that the pea has got to.
pub live told: List<Line> = if @tale is some(tale) {
  tale.told_by(@scene.time_into(tale.pea))
} else {
  []
}

pub live ringed = Target.all.filter(target => @told.any(line => line.tells(:ringed(target))))

// The address names the stack, the lean and the dare, so that a reload doesn't lose them.
fn write_address() { router.replace(link.query(@stack, @lean, @dare)) }

// This waits for a pause, since a browser refuses to change its address as often as a slider moves.
task keep_in_address {
  restart on @stack, @lean

  await sleep(250ms)
  write_address()
}

task show_linked_dare {
  if @dare is some(linked) { lookout.cut_to(camera.framing(linked.goal.spot())) }
}

pub fn set_stack(stack: Stack) {
  hoist()
  @stack = stack
  lookout.glide_to(camera.close_up)
}

// The camera stays where it is, so that the next shot can be aimed by the last one's trail.
pub fn set_lean(lean: Lean) {
  hoist()
  @lean = lean
}

// Moves a ball from the chest to the stack, or back. Returns false if the stack has no room for it.
pub fn toggle(ball: Ball) -> Bool {
  var changed = copy @stack
  if changed.balls.has(ball) { changed.remove(ball) } else if not changed.add(ball) { return false }
  set_stack(changed)
  true
}

// Ends any drop that's under way, too. The verdict goes first, so that it gets no fanfare.
pub fn clear_verdict() {
  @judged = none
  finish()
}

// Takes a dare, or with none puts it down.
pub fn set_dare(dare: Dare?) {
  clear_verdict()
  @dare = dare
  write_address()
  if dare is some(taken) { lookout.glide_to(camera.framing(taken.goal.spot())) }
}

pub fn look_at(target: Target) {
  finish()
  lookout.glide_to(camera.framing(target.ring()))
}

pub fn look_at_stack() {
  hoist()
  lookout.glide_to(camera.close_up)
}

fn hoist() {
  finish()
  @scene = :poised
}

pub fn let_go() {
  if @scene.is_under_way() { return }
  sound.wake()
  @earlier = @latest?.pea()
  @latest = Drop(@stack, @lean)
  @was_dared = @dare is not none
  @judged = if @dare is some(dare) { Verdict.of(dare, latest_tale().played) } else { none }
  prizes.count(latest_tale(), @dare)
  @scene = :falling(drop.drop_height)
  @was_cut_short = false
  lookout.glide_to(camera.close_up)
  if frames.prefers_stillness() { finish() }
}

fn latest_tale() -> Tale { @tale else panic("a drop has been let go") }

task play {
  run while @scene.is_under_way()
  restart on @latest

  played = latest_tale().played
  var clock = await frames.start(), seconds = 0.0
  loop {
    seconds += await clock.next()
    next = pacing.scene_at(played, seconds)
    if next == :landed { return land() }
    show(played, next)
  }
}

fn show(played: Drop, next: Scene) {
  if next == @scene { return }
  already_told = @told.size
  @scene = next
  if next is :flying(time) { lookout.cut_to(camera.framing(played.pea().reach(time))) }
  if next is :knocking(index) { sound.knock(played.bounce.collisions[index].ball()) }
  for line in @told[already_told..] { sound.announce(line) }
}

// Ends a drop that's under way, just as if it had been watched until her ending.
pub fn finish() {
  if not @scene.is_under_way() { return }
  land()
  @was_cut_short = true
}

fn land() {
  report = latest_tale()
  @scene = :landed
  prizes.award(report)
  if @verdict == :won { sound.fanfare() }
  lookout.glide_to(camera.framing(report.pea.reach(report.pea.duration)))
}
