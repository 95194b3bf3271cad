.stage {
  position: relative;
  flex: 1;
  min-height: 20rem;
  overflow: hidden;
  border: 2px solid var(--ink);
  border-radius: 12px;
}

.picture { position: absolute; width: 100%; height: 100% }
.corner { position: absolute; top: 0.6rem; right: 0.6rem; border-color: var(--ink); background: var(--page) }

text {
  fill: var(--ink);
  stroke: #fffaecd0;
  stroke-width: 4px;
  paint-order: stroke;
  font-size: 18px;
  font-weight: 700;
  text-anchor: middle;
}

.halo { stroke: var(--page) }
.hoop { stroke: var(--barn-red); stroke-dasharray: 1 1; stroke-linecap: butt }
.won .hoop { stroke: var(--ribbon-blue); stroke-dasharray: none }
.burst { fill: var(--gold); opacity: 0; animation: burst 0.9s ease-out }
@keyframes burst { from { opacity: 0.9 } to { scale: 3.5 } }

.lean-line { stroke: var(--ink); stroke-width: 2; stroke-dasharray: 1 8; opacity: 0.55 }
.trail-edge { stroke: var(--page); stroke-width: 6; opacity: 0.7 }
.trail { stroke: var(--pea-green); stroke-width: 2.5 }
.earlier { stroke: var(--ink); stroke-width: 2; opacity: 0.25 }

.altimeter {
  position: absolute;
  top: 0.6rem;
  left: 0.6rem;
  display: grid;
  margin: 0;
  padding: 0.25rem 0.7rem;
  border-radius: 8px;
  background: var(--ink);
  color: var(--page);
  line-height: 1.15;
}

.altimeter small { color: var(--gold); font-size: 0.85rem }
.altimeter b { font: 700 clamp(1.1rem, 3vw, 1.7rem) var(--font-heading); font-variant-numeric: tabular-nums }

@media (max-width: 44rem) {
  .stage { flex: none; aspect-ratio: 1 }
  text { font-size: 22px }

  /* The strip of ground is too thin here for a subtitle that wouldn't hide the pea. */
  .picture { height: calc(100% - 1.2rem); overflow: visible }
}

/* Beside the chest on a tablet, it would hide a landing's mark in the same way. */
@container (max-width: 32rem) {
  .picture { height: calc(100% - 1.2rem); overflow: visible }
}
