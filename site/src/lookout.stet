// Where the camera is, and where it's heading.
import ./frames
import ./rules/camera { Camera, close_up }

pub var camera = close_up
pub var goal = close_up

pub fn glide_to(goal: Camera) {
  @goal = goal
  if frames.prefers_stillness() { @camera = goal }
}

pub fn cut_to(goal: Camera) { (@camera, @goal) = (goal, goal) }

task glide {
  run while @camera != @goal

  var clock = await frames.start()
  loop {
    seconds = await clock.next()
    @camera = @camera.toward(@goal, seconds)
  }
}
