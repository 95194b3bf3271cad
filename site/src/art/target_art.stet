// The targets. Each is drawn with its top at the origin and the ground 100 below, and whatever is
// above the origin sits inside its ring.
import ../rules/landmarks { Target }

pub view Drawing(target: Target) {
  match target {
    :porch => <Porch/>
    :barn => <Barn/>
    :windmill => <Windmill/>
    :pine => <Pine/>
    :steeple => <Steeple/>
    :kite => <Kite/>
    :geese => <Geese/>
    :mountain => <Mountain/>
    :balloon => <Balloon/>
    :clouds => <Clouds/>
  }
}

view Porch() {
  <path d="M-88-12h11V5h-11Z" fill="#a0523a"/>
  <path d="M-104 24H26V100H-104Z" fill="#efdcae"/>
  for board in 0..9 {
    <path d="M-104 {34 + board * 7}H26" stroke="#d8c08b" stroke-width="0.5"/>
  }
  <path d="M-104 26H26v7H-104Z" fill="#33241a" opacity="0.15"/>
  <path d="M-98 0H20L42 27H-112Z" fill="#4f7173"/>
  for row in 1..5 {
    <path
      d="M{-98 - row * 2} {row * 5}H{19 + row * 4}"
      stroke="#3d5b5e"
      stroke-width="0.7"
      stroke-dasharray="6 2.5"
    />
  }
  <path d="M-112 27H42" stroke="#fffaec" stroke-width="2.5"/>
  <path d="M-52 46h22V91H-52Z" fill="#b23a26" stroke="#fffaec" stroke-width="2"/>
  for left in [-90, -20] {
    <path
      d="M{left} 44h20v24h-20Zm10 0v24m-10-12h20"
      fill="#8fc1cc"
      stroke="#fffaec"
      stroke-width="1.6"
    />
  }
  <path d="M36 28V91M36 38 27 28M-60 28V91M-107 28V91" stroke="#fffaec" stroke-width="2.8"/>
  <path d="M-110 91H40v4.5h6V100H-110Z" fill="#8a5a33"/>
  <g transform="translate(13 91)"><Rocker/></g>
  <Cat/>
}

// Aunt Tabitha, in her chair.
view Rocker() {
  <g class="rocking">
    <path d="M-11-4Q0 2 12-3M-10-33-6-12H7V-2M-6-12-7-2" stroke="#5d3a1e" stroke-width="1.6"/>
    <path d="M-6-28Q0-31 1-19L8-18Q11-17 11-5H3V-12H-5Z" fill="#5a5f9e"/>
    <path d="M-7-29Q0-32 2-22L-5-19Z" fill="#b23a26"/>
    <path d="M-3-26 0-20.5 5-21" stroke="#454a85" stroke-width="2.6"/>
    <circle cx="6.4" cy="-21" r="1.4" fill="#eab891"/>
    <path d="M7-4h6" stroke="#33241a" stroke-width="2.2"/>
    <path d="M-7.5-39h0" stroke="#c9c6c4" stroke-width="5"/>
    <circle cx="-3.6" cy="-35" r="5" fill="#c9c6c4"/>
    <circle cx="-2" cy="-33.6" r="4" fill="#eab891"/>
    <path d="M.4-34.3h0M-1.2-31.8q1 1 2.2.2" stroke="#33241a" stroke-width="0.6"/>
    <circle cx="0.2" cy="-34.3" r="1.3" stroke="#33241a" stroke-width="0.5"/>
  </g>
}

view Cat() {
  <path d="M-6 0Q-7-9-2.5-11-6-13-4.5-20L-1.5-17.5H1.5L4.5-20Q6-13 2.5-11 6-8 5 0Z" fill="#3b3038"/>
  <path d="M4-1Q10-2 8.5-9" stroke="#3b3038" stroke-width="1.8"/>
  <path d="M-2-14.5h0M2-14.5h0" stroke="#ffd45e" stroke-width="1.5"/>
}

view Barn() {
  <path d="M0 2 28 16 41 44V100H-41V44L-28 16Z" fill="#b23a26"/>
  <path d="M-44 48-29 16 0 2 29 16 44 48" stroke="#5d3a1e" stroke-width="4"/>
  <path
    d="M-21 99V58H21V99M0 58V99L-21 58M0 99 21 58M-21 99 0 58 21 99"
    stroke="#fffaec"
    stroke-width="2"
  />
  <path d="M-8 26H8V44H-8Z" fill="#5d3a1e" stroke="#fffaec" stroke-width="2"/>
  <path d="M0 0V-8M-5-4H5" stroke="#33241a"/>
  <path d="M-8-16Q-3-19-2-12H1Q2-20 5-18L8-16 5.5-15Q6-7 0-7T-8-16" fill="#33241a"/>
}

view Windmill() {
  <path
    d="M-13 100-2 1H2L13 100M-12 92 9 68H-9L12 92M-9 68 7 46H-7L9 68M-7 46 4 26M7 46-4 26"
    stroke="#6b5b4b"
    stroke-width="1.5"
  />
  <path d="M0 22 32 15 29 22 32 29Z" fill="#b23a26"/>
  <g transform="translate(0 22)">
    <g class="spinning">
      for blade in 0..12 {
        <path
          d="M0-3-3-18H3Z"
          fill="#fffaec"
          stroke="#6b5b4b"
          stroke-width="0.5"
          transform="rotate({blade * 30})"
        />
      }
    </g>
  </g>
  <path d="M-4.5-16-2-14H2L4.5-16Q8 0 0 0T-4.5-16" fill="#8a5a33"/>
  <path d="M-2.2-10.5h0M2.2-10.5h0" stroke="#fffaec" stroke-width="4"/>
  <path d="M-2.2-10.5h0M2.2-10.5h0" stroke="#33241a" stroke-width="1.6"/>
}

view Pine() {
  <path d="M-2 80H2L4 100H-4Z" fill="#5d3a1e"/>
  <path d="M0-1 9 22H5L14 43H8L18 65H11L22 87H-22L-11 65H-18L-8 43H-14L-5 22H-9Z" fill="#34704a"/>
  <path d="M0-1 9 22H5L14 43H8L18 65H11L22 87H0Z" fill="#275a3c"/>
  <path d="M-7-9-1-8Q0-15 4-12.5L7-11 4-10Q5-4 0-3Z" fill="#33241a"/>
  <path d="M-6-5H6Q5 1 0 1T-6-5" fill="#a87b3f"/>
}

view Steeple() {
  <path d="M-36 78H0V100H-36Z" fill="#efe4ca"/>
  <path d="M-39 79-32 65H0V79Z" fill="#4f7173"/>
  <path d="M-7 0H7V34H9V64H11V100H-11V64H-9V34H-7Z" fill="#fffaec"/>
  <path d="M-8 0H8M-9 34H9M-11 64H11M-6 0V-11L0-16 6-11V0" stroke="#4f7173" stroke-width="1.4"/>
  <path d="M0 12V24M-28 86V93M-19 86V93" stroke="#5a8fb0" stroke-width="4"/>
  <circle cy="48" r="5" stroke="#33241a"/>
  <path d="M0 45V48H2.5" stroke="#33241a" stroke-width="0.8"/>
  <path d="M-4 100V88a4 4 0 0 1 8 0V100Z" fill="#b23a26"/>
  <path d="M-4.5-3Q-3-5-3-8a3 3 0 0 1 6 0Q3-5 4.5-3Z" fill="#d99a12"/>
}

view Kite() {
  <path d="M0-8Q-4 60-22 100" stroke="#fffaec" stroke-width="0.3"/>
  <g class="rocking">
    <path d="M0-16 6-10 0-.5-6-10Z" fill="#dc3535"/>
    <path d="M0-16V-.5L-6-10H6Z" fill="#ffd45e"/>
    <path d="M0 0Q1 6 6 8T13 17" stroke="#33241a" stroke-width="0.3"/>
    <path d="M0 0Q1 6 6 8T13 17" stroke="#dc3535" stroke-width="2" stroke-dasharray="0 4.3"/>
  </g>
}

view Geese() {
  for place in -3..=3 {
    <g transform="translate({-9 * place.abs()} {-8 + place * 4}) scale(0.8)">
      <path d="M-6 0Q0-3 3-.5 1 3-6 0M-2-1-4-7Q1-5 1-1" fill="#7b6650"/>
      <path d="M2.5-.5 7-1.3" stroke="#33241a" stroke-width="1.2"/>
    </g>
  }
}

view Mountain() {
  <path d="M-62 100-38 62-30 58-14 20-4 0H4L18 26 28 34 40 28 62 66 96 100Z" fill="#8c93b3"/>
  <path d="M4 0 18 26 28 34 40 28 62 66 96 100H22L6 66 12 46Z" fill="#757da1"/>
  <path d="M-4 0H4L18 26 10 22 5 31-2 21-9 29-14 20Z" fill="#fffaec"/>
  <path d="M-3 0V-5M2 0V-5L3.5-9 5.5-8M-3-6-4.5-7.5" stroke="#5d3a1e" stroke-width="1.2"/>
  <path d="M-2-5H1" stroke="#5d3a1e" stroke-width="3.6"/>
  <path d="M3.5-9.5Q2.5-13 0-11.5M5-8V-6" stroke="#33241a" stroke-width="0.7"/>
}

view Balloon() {
  <g transform="translate(0 -14.5)">
    <path d="M-1.5 10C-10 3-4 0 0 0S10 3 1.5 10Z" fill="#dc3535"/>
    <path d="M-.6 10C-4 3-2 0 0 0S4 3 .6 10Z" fill="#fff0b8"/>
    <path d="M-1.4 10V12M1.4 10V12" stroke="#33241a" stroke-width="0.250"/>
    <path d="M-1.7 12H1.7L1.3 14.3H-1.3Z" fill="#8a5a33"/>
  </g>
}

// Where each cloud is along the sky, and how large.
const cloud_bank: List<(F64, F64)> = [
  (-118.0, 1.0), (-76.0, 1.3), (-38.0, 0.8), (0.0, 1.2), (44.0, 0.9), (86.0, 1.2),
]

view Clouds() {
  for i, (x, size) in cloud_bank key i {
    <g transform="translate({x} 0) scale({size})">
      <path
        d="M-11 0a4 4 0 0 1 0-8 5 5 0 0 1 7-3.5A6.5 6.5 0 0 1 8-9a4.6 4.6 0 1 1 2 9Z"
        fill="white"
      />
      <path d="M-11-1H10" stroke="#d9e6f2" stroke-width="2"/>
    </g>
  }
}
