// The picture of the yard and the sky above it.
import browser
import icons { Icon }

import ../art/ball_art
import ../art/county
import ../art/goal_art
import ../game
import ../lookout
import ../playback
import ../prizes
import ../rules/balls { Ball }
import ../rules/camera { close_up }
import ../rules/drop { drop_height }
import ../rules/flight { Flight, Point, whole_feet }
import ../rules/landmarks { Target }
import ../setup
import ./foot { Foot }

pub view Stage() {
  <div class="stage" id="stage">
    <svg
      class="picture"
      viewBox="0 0 {camera.width} {camera.height}"
      preserveAspectRatio="xMidYMax meet"
      role="img"
      aria-label="The stack in the farmyard, and the targets above it"
      fill="none"
      stroke-linecap="round"
      stroke-linejoin="round"
    >
      <county.Backdrop camera={lookout.camera}/>
      <county.Landmarks camera={lookout.camera}/>
      <county.Rig
        camera={lookout.camera}
        degrees={drop.degrees(setup.lean)}
        is_sprung={playback.scene != :poised}
      />
      if setup.dare is some(dare) {
        <goal_art.Marker goal={dare.goal} camera={lookout.camera}/>
      }
      for target in Target.all { <Ring target={target}/> }
      if playback.scene == :poised { <LeanLine/> }
      if playback.earlier is some(pea) {
        <path class="trail earlier" d={trail(pea, pea.duration)}/>
      }
      if playback.latest is some(played) { <Trail pea={played.pea()}/> }
      <Balls/>
    </svg>
    if playback.latest is some(played)
        and playback.scene is (:flying(_) | :landed)
        and not played.pea().is_dud() {
      <Altimeter pea={played.pea()}/>
    }
    <CornerButton/>
    <Foot/>
  </div>
}

// On a phone, this brings along as much of the dare and its verdict as fits under the picture.
pub fn bring_into_view() {
  if setup.dare is not none { Window.scroll_into_view("dare") }
  Window.scroll_into_view("stage")
}

fn back_to_stack() {
  game.look_at_stack()
  document.element("button#let-go").focus(prevent_scroll: true)
}

// One button does both jobs, so that if it has the focus when the drop ends, it keeps it.
view CornerButton() {
  live skips = playback.scene.is_under_way()

  if playback.scene != :poised or lookout.goal != close_up {
    <button class="corner small" on.click={if @skips { game.end_drop() } else { back_to_stack() }}>
      if @skips {
        <Icon name={icons.fast_forward}/>"Skip ahead"
      } else {
        <Icon name={icons.zoom_in}/>"Back to the stack"
      }
    </button>
  }
}

view Altimeter(pea: Flight) {
  live highest = whole_feet(pea.reach(playback.scene.time_into(pea)).y)
  live is_record = prizes.praised.any(prize => prize is :record(_))

  <p class="altimeter">
    <b>"{@highest.with_commas()} ft"</b>
    if playback.scene == :landed and @is_record { <small>"A new record!"</small> }
  </p>
}

// A point of the county, as a path or a transform wants it.
fn placed(point: Point) -> Text {
  shown = lookout.camera.place(point)
  "{shown.x.to_fixed(1)} {shown.y.to_fixed(1)}"
}

view Balls() {
  live balls = playback.pictured.stack.with_pea()

  for level, ball in @balls key ball {
    <PlacedBall ball={ball} center={playback.scene.place(playback.pictured, level)}/>
  }

  if playback.scene is :knocking(index) {
    level = playback.pictured.bounce.collisions[index].level
    contact = playback.scene.place(playback.pictured, level)
      .plus(drop.upward(setup.lean), -@balls[level].radius())
    <g transform="translate({placed(contact)})"><ball_art.Spark/></g>
  }
}

// However far off the camera is, the pea stays large enough to follow.
view PlacedBall(ball: Ball, center: Point) {
  live shown = lookout.camera.place(center)
  live least = if ball == :pea { 7.0 + 4.0 * lookout.camera.loftiness() } else { 2.5 }

  <ball_art.Drawing
    ball={ball}
    x={@shown.x}
    y={@shown.y}
    radius={max(ball.radius() * lookout.camera.scale(), @least)}
  />
}

view Ring(target: Target) {
  live radius = target.ring_radius * lookout.camera.scale()
  live is_just_won = playback.scene is :flying(_) and playback.ringed.has(target)
  live has_room = 65.0 < lookout.camera.place(target.ring()).x < camera.width - 65.0

  if 4.0 < @radius < 150.0 {
    <g
      class="ring"
      class.won={@is_just_won or prizes.record.ribbons.has(target)}
      stroke-width={min(@radius / 8.0, 4.0)}
      data-target={target.name}
      transform="translate({placed(target.ring())})"
    >
      if @is_just_won { <circle r={@radius} class="burst"/> }
      <circle r={@radius} class="halo"/>
      <circle r={@radius} class="hoop" pathLength="24"/>
      if @radius > 12.0 and @has_room {
        <text y={-@radius - 9.0}>"{target.label}, {target.height.with_commas()} ft"</text>
      }
    </g>
  }
}

// Shows the lean, even when the stack is too far away to see.
view LeanLine() {
  live foot = Point { x: 0.0, y: drop_height }
  live tip = @foot.plus(drop.upward(setup.lean), lookout.camera.span * 0.55)

  <path class="lean-line" d="M{placed(@foot)}L{placed(@tip)}"/>
}

view Trail(pea: Flight) {
  live path = trail(pea, playback.scene.time_into(pea))

  <path class="trail-edge" d={@path}/>
  <path class="trail latest" d={@path}/>
}

// A quadratic curve is exactly a parabola, if its control point is where the launch speed would
// have taken the pea in half the time.
fn trail(pea: Flight, time: Size) -> Text {
  control = pea.at(0).plus(pea.velocity, F64(time) / 2000.0)
  "M{placed(pea.at(0))} Q{placed(control)} {placed(pea.at(time))}"
}
