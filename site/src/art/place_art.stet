// The landmarks on the ground. Each is drawn standing on the origin, and about 20 tall.
import ../rules/landmarks { Place }

// The far ones are drawn far larger than life, or they'd be specks by the time the pea got there.
pub table feet_per_unit(place: Place) -> F64 {
  :pump        => 0.2
  :scarecrow   => 0.8
  :haystack    => 1.3
  :railroad    => 4.0
  :bridge      => 5.0
  :county_line => 22.0
}

pub view Drawing(place: Place) {
  match place {
    :pump => {
      <path d="M-2 0V-17a2 2 0 0 1 4 0V0Z" fill="#b23a26"/>
      <path d="M-2-13H-5.5V-11M1-18Q7-19 8-9" stroke="#7d2718" stroke-width="1.5"/>
      <path d="M-9-6H-3L-3.7 0H-8.3Z" fill="#7f8c93"/>
    }
    :scarecrow => {
      <path d="M0 0V-14M-8-12H8" stroke="#8a5a33"/>
      <path d="M-6-13.5H6V-10.5H3L3.5-4 0-5.5-3.5-4-3-10.5H-6Z" fill="#5a5f9e"/>
      <circle cy="-15.5" r="2.4" fill="#f0cf7a"/>
      <path d="M-5-16.5 -2-18 0-22 2-18 5-16.5Z" fill="#5d3a1e"/>
    }
    :haystack => {
      <path d="M-12 0Q-11-17 0-19 11-17 12 0Z" fill="#e9bd4c"/>
      <path d="M-7-3-6-8M-2-10-1-15M3-3V-8M6-10 4-14M8-2V-5" stroke="#bd8c25" stroke-width="0.7"/>
    }
    :railroad => {
      <path d="M-20-4V-11H-17L-18-17H-13L-14-11H-7V-16H1V-4Z" fill="#33241a"/>
      <path d="M3-13H16V-4H3ZM18-13H31V-4H18Z" fill="#b23a26"/>
      <path d="M-5-14H-1V-10H-5Z" fill="#ffd45e"/>
      <path d="M-16-3H30" stroke="#5d3a1e" stroke-width="4.6" stroke-dasharray="0 7.4"/>
      <path d="M-28-.4H38" stroke="#33241a" stroke-width="0.8"/>
    }
    :bridge => {
      <path d="M-9 0H9L5 5H-5Z" fill="#5aa9d0"/>
      <path d="M-19 0-16-6H16L19 0H9Q0-8-9 0Z" fill="#8d8a82"/>
      <path d="M-15-15H15V-6H-15Z" fill="#b23a26"/>
      <path d="M-18-14-14-19H14L18-14Z" fill="#5d3a1e"/>
      <path d="M-10-10.5H11" stroke="#fffaec" stroke-width="2.4" stroke-dasharray="1 5.3"/>
    }
    :county_line => {
      <path d="M0 0V-12" stroke="#5d3a1e" stroke-width="1.5"/>
      <path d="M-10-21H10V-10H-10Z" fill="#fffaec" stroke="#5d3a1e"/>
      <text y="-16" font-size="4" text-anchor="middle" fill="#33241a">"COUNTY"</text>
      <text y="-12" font-size="4" text-anchor="middle" fill="#33241a">"LINE"</text>
    }
  }
}
