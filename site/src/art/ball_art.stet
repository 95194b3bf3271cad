// The balls. Each is drawn round the origin with a radius of 10, and then scaled.
import ../rules/balls { Ball }

pub table color(ball: Ball) -> Literal {
  :pumpkin      => "#ee8421"
  :rubber_bands => "#d9ab66"
  :cannonball   => "#4b4f57"
  :bowling      => "#54429b"
  :basketball   => "#dd6530"
  :croquet      => "#2f7fc1"
  :baseball     => "#f6ecd6"
  :yarn         => "#d9719e"
  :golf         => "#e4f0ef"
  :jacks        => "#dc3535"
  :marble       => "#6fd0d0"
  :ping_pong    => "#ffd45e"
  :pea          => "#79c143"
}

pub view Drawing(ball: Ball, x: F64, y: F64, radius: F64) {
  <g
    class="ball"
    data-ball={ball.name}
    transform="translate({x.to_fixed(1)} {y.to_fixed(1)}) scale({radius / 10.0})"
    fill="none"
    stroke-linecap="round"
    stroke-width="0.7"
  >
    <circle r="10" fill={color(ball)}/>
    <Markings ball={ball}/>
    <path d="M7.1-7.1A10 10 0 0 1-7.1 7.1 13 13 0 0 0 7.1-7.1" fill="#33241a" opacity="0.18"/>
    <path d="M-7.3-3.2A8 8 0 0 1-3.2-7.3" stroke="white" stroke-width="1.3" opacity="0.6"/>
    <circle r="9.7" stroke="#33241a"/>
  </g>
}

// A small picture to go beside the ball's name.
pub view Badge(ball: Ball) {
  <svg viewBox="-10 -10 20 20" aria-hidden="true">
    <Drawing ball={ball} x={0.0} y={0.0} radius={5.0 + ball.inches / 5.6}/>
  </svg>
}

// Marks a collision, at the origin.
pub view Spark() {
  <path
    class="spark"
    d="M-36 0-14-3-24-14-6-5 0-9 6-5 24-14 14-3 36 0 14 3 24 14 6 5 0 9-6 5-24 14-14 3Z"
    fill="#ffe36b"
    stroke="#b23a26"
    stroke-width="1.5"
    stroke-linejoin="round"
  />
}

view Markings(ball: Ball) {
  match ball {
    :pumpkin => {
      <path
        d="M0-7C-10-7-9 8-2 9.6M0-7C10-7 9 8 2 9.6M0-7C-4-4-3.5 6-.5 9.7M0-7C4-4 3.5 6 .5 9.7"
        stroke="#b85a12"
      />
      <path d="M0-6.5 .8-8.8" stroke="#4f6b25" stroke-width="2"/>
    }
    :rubber_bands => <g stroke-width="1.3">
      <path d="M-9-3Q0-6 8.5 4M-4 8.5Q-6 0-2-9" stroke="#c7452f"/>
      <path d="M-8 5Q2 4 7-6.3M2 9Q7 3 3-9" stroke="#3f8a56"/>
      <path d="M-6.5-7Q-1 4 6.5 6.8" stroke="#2f6fae"/>
      <path d="M-9.3 1Q0 2 9-2.5M-6 7Q0 8 8 5" stroke="#f6dc72"/>
    </g>
    :cannonball => <path d="M-9.5 1Q0 5 9.5 1M3-4h.1M5-1.5h.1M-2 6h.1" stroke="#2c2f35"/>
    :bowling => <path d="M0-5h0M4.2-3.5h0M1 1h0" stroke="#1d1640" stroke-width="2.8"/>
    :basketball => <path
      d="M0-9.7V9.7M-9.7 0H9.7M-6.8-6.8Q-1.5 0-6.8 6.8M6.8-6.8Q1.5 0 6.8 6.8"
      stroke="#4a2412"
    />
    :croquet => <path d="M-9-2.5Q0 0 9-2.5M-9 1.5Q0 4 9 1.5" stroke="#fff6dc" stroke-width="1.4"/>
    :baseball => <path
      d="M-6-7.5Q-1 0-6 7.5M6-7.5Q1 0 6 7.5"
      stroke="#c7352b"
      stroke-width="1.7"
      stroke-dasharray="0.7 1"
      stroke-linecap="butt"
    />
    :yarn => <path
      d="M-9-3Q-2-3 3-9M-9.5 1Q0 1 6-7.5M-8 5Q2 4 8.5-4.5M-3 4 0 9.5M1 2.5 4.5 8.5M4.5 0 8 5.5"
      stroke="#9c3c68"
    />
    :golf => <path
      d="M-3-6H5M-5-2H7M-7 2H7M-4 6H5"
      stroke="#9db3b3"
      stroke-width="1.6"
      stroke-dasharray="0 3.8"
    />
    :jacks => <path
      d="M0-5.5 1.5-1.8 5.4-1.6 2.4 1 3.4 4.8 0 2.6-3.4 4.8-2.4 1-5.4-1.6-1.5-1.8Z"
      fill="#fff0b8"
    />
    :marble => <path d="M-7 6C-6-4 3 1 7-6 6 5-2 0-7 6" fill="#1d6fa8"/>
    :ping_pong => <path d="M-9 3Q0 0 8-5" stroke="#dca52a"/>
    :pea => {
      <path d="M-3.3-1.5h0M3.3-1.5h0" stroke="#33241a" stroke-width="3"/>
      <path d="M-3 3.5q3 3 6 0" stroke="#33241a" stroke-width="1.3"/>
    }
  }
}
