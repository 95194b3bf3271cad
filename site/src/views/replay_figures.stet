// The three pictures of one moment in the slow replay.
import ../art/ball_art
import ../rules/drop { Drop }
import ../rules/flight { Point }
import ../rules/replay

// In the close-up's units, this is the most room that the balls get, and the gaps between them.
const room_for_balls = 250.0
const room_for_gaps = 110.0

pub view CloseUp(played: Drop, position: Size) {
  live balls = played.stack.with_pea()
  live per_foot = min(64.0, room_for_balls / @balls.sum(ball => 2.0 * ball.radius()))
  live gaps = replay.gaps_at(played.bounce, position)
  live per_gap = room_for_gaps / max(@gaps.sum(), F64(@balls.size) + 3.0)

  // The point of a ball that's this many of its radii up the stack's line from its center.
  fn spot(level: Size, radii: F64) -> Point {
    below =
      @balls[..level].sum(ball => 2.0 * ball.radius()) + (1.0 + radii) * @balls[level].radius()
    along = below * @per_foot + @gaps[..level + 1].sum() * @per_gap
    up = drop.upward(played.lean)
    Point { x: up.x * along, y: -up.y * along }
  }

  <svg
    class="close-up"
    viewBox="-95 -370 190 400"
    preserveAspectRatio="xMidYMax meet"
    role="img"
    aria-label="The stack on the millstone, with its gaps magnified"
  >
    <rect x="-400" y="14" width="800" height="20" fill="#c9a66b"/>
    <rect
      x="-75"
      width="150"
      height="50"
      rx="6"
      fill="#a3a39c"
      stroke="#5f5f5a"
      stroke-width="2"
      transform="rotate({drop.degrees(played.lean)})"
    />
    for level, ball in @balls key ball {
      center = spot(level, 0.0)
      <ball_art.Drawing ball={ball} x={center.x} y={center.y} radius={ball.radius() * @per_foot}/>
    }
    if position % replay.step < 30
        and replay.collision_at(played.bounce, position) is some(collision) {
      contact = spot(collision.level, -1.0)
      <g transform="translate({contact.x} {contact.y})"><ball_art.Spark/></g>
    }
  </svg>
}

// A bar for each ball, in the stack's order. It runs right of the line for upward speed.
pub view SpeedBars(played: Drop, position: Size) {
  live bodies = replay.bodies_at(played.bounce, position)
  live range = replay.speed_range(played.bounce)
  live struck = replay.collision_at(played.bounce, position)?.level

  fn percent(speed: Int) -> F64 { (100.0 * F64(speed) / F64(@range.1 - @range.0)).round_to(1) }

  <ol class="speeds">
    for level in reverse 0..@bodies.size {
      body = @bodies[level]
      <li class.knocking={@struck is some(upper) and (level == upper or level + 1 == upper)}>
        <b>{body.ball.label}</b>
        <span class="speed">{replay.speed_text(played, body.speed)}</span>
        <div class="track">
          <div
            class="bar"
            class.downward={body.speed < 0}
            style.left="{percent(min(body.speed, 0) - @range.0)}%"
            style.width="{percent(body.speed.abs())}%"
          ></div>
          <div class="zero" style.left="{percent(-@range.0)}%"></div>
        </div>
      </li>
    }
  </ol>
}

// Shows which balls hold the energy, in their own colors, with a key in the same order.
pub view EnergyBar(played: Drop, position: Size) {
  live shares = replay.energy_shares(played.bounce, position)

  <div class="energy">
    <p>
      "Energy left in the balls: "
      <b>"{@shares.sum().to_fixed(1)}%"</b> <small>" No knock ever adds any."</small>
    </p>
    <div class="shares lost">
      for level, ball in played.stack.with_pea() key ball {
        <div
          class.stitched={ball == :baseball}
          style.width="{@shares[level].round_to(1)}%"
          style.background-color={ball_art.color(ball)}
        ></div>
      }
    </div>
    <ul class="key" aria-label="Whose energy it is">
      for level, ball in played.stack.with_pea() key ball {
        <li>
          <span
            class="swatch"
            class.stitched={ball == :baseball}
            style.background-color={ball_art.color(ball)}
          ></span>
          "{ball.label} {@shares[level].to_fixed(1)}%"
        </li>
      }
      <li><span class="swatch lost"></span>"Lost in the knocks"</li>
    </ul>
  </div>
}
