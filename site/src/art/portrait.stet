pub view AuntTabitha() {
  <svg
    viewBox="-20 -20 40 40"
    width="46"
    height="46"
    aria-hidden="true"
    fill="none"
    stroke-linecap="round"
  >
    <circle r="19.5" fill="#c4e4e6"/>
    <path d="M-13 14.5Q0 4 13 14.5A19.5 19.5 0 0 1-13 14.5" fill="#b23a26"/>
    <circle cy="-13.5" r="4.5" fill="#aaa6a4"/>
    <ellipse cy="-2.5" rx="12" ry="10.5" fill="#c9c6c4"/>
    <path d="M-9.5-1Q-3-4 0-8 3-4 9.5-1 9 11 0 11T-9.5-1" fill="#eab891"/>
    <path d="M-6 4.5h0M6 4.5h0" stroke="#e08f78" stroke-width="3.5"/>
    <g stroke="#33241a" stroke-width="0.8">
      <circle cx="-3.8" r="3" fill="#fffaec"/>
      <circle cx="3.8" r="3" fill="#fffaec"/>
      <circle cx="-3.5" r="0.6" fill="#33241a"/>
      <path d="M-.8 0H.8M2.4 .4Q3.8-1 5.2 .4M-3 6Q1 8.5 3.5 5.5"/>
      <circle r="19.5"/>
    </g>
  </svg>
}
