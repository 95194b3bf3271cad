// The latest drop, and how far the picture and her tale have got with it. game.stet begins and ends
// each drop.
import ./frames
import ./lookout
import ./rules/camera
import ./rules/drop { Drop }
import ./rules/flight { Flight }
import ./rules/landmarks { Target }
import ./rules/pacing { Scene }
import ./rules/tale { Line, Tale }
import ./setup
import ./sound

pub var scene = Scene.poised
pub var latest: Drop? = none
pub var was_cut_short = false

// The flight before the latest, whose trail is left up to aim by.
pub var earlier: Flight? = none

// The balls in the picture are the latest drop's, until the player begins to set up another.
pub live pictured = if @scene != :poised and @latest is some(latest) {
  latest
} else {
  Drop(setup.stack, setup.lean)
}

pub live tale = @latest.map(played => Tale.of(played))

pub fn latest_tale() -> Tale { @tale else panic("a drop has been let go") }

// The lines of the tale that the pea has got to.
pub live told: List<Line> = if @tale is some(tale) {
  tale.told_by(@scene.time_into(tale.pea))
} else {
  []
}

pub live ringed = Target.all.filter(target => @told.any(line => line.tells(:ringed(target))))

pub fn begin(played: Drop) {
  @earlier = @latest?.pea()
  @latest = played
  (@scene, @was_cut_short) = (:falling(drop.drop_height), false)
  lookout.glide_to(camera.close_up)
}

// Plays the drop a frame at a time, and returns when the pea is due on the ground.
pub fn play_to_landing() {
  played = latest_tale().played
  var clock = await frames.start(), seconds = 0.0
  loop {
    seconds += await clock.next()
    next = pacing.scene_at(played, seconds)
    if next == :landed { return }
    show(played, next)
  }
}

fn show(played: Drop, next: Scene) {
  if next == @scene { return }
  already_told = @told.size
  @scene = next
  if next is :flying(time) { lookout.cut_to(camera.framing(played.pea().reach(time))) }
  if next is :knocking(index) { sound.knock(played.bounce.collisions[index].ball()) }
  for line in @told[already_told..] { sound.announce(line) }
}

pub fn show_landed(is_cut_short: Bool) {
  pea = latest_tale().pea
  (@scene, @was_cut_short) = (:landed, is_cut_short)
  lookout.glide_to(camera.framing(pea.reach(pea.duration)))
}

// Puts the player's stack back in the picture. It's for once a drop has been ended.
pub fn show_poised() { @scene = :poised }
