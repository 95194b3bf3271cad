.edge { stroke: var(--ink); stroke-width: 5; opacity: 0.7 }
.gold { stroke: var(--gold); stroke-width: 3 }
.glow { fill: #f2b63240; stroke: var(--gold); stroke-width: 12 }
.pole { stroke: var(--ink); stroke-width: 3 }
.cloth { fill: var(--gold); stroke: var(--ink); stroke-width: 2 }
text { fill: var(--ink); font-size: 20px; font-weight: 700 }
