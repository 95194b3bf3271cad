.stage {
  position: relative;
  flex: 1;
  min-height: 20rem;
  overflow: hidden;
  border: 2px solid var(--ink);
  border-radius: 12px;
}

.picture { position: absolute; width: 100%; height: 100% }
.corner { position: absolute; top: 0.6rem; right: 0.6rem; border-color: var(--ink); background: var(--page) }

text {
  fill: var(--ink);
  stroke: #fffaecd0;
  stroke-width: 4px;
  paint-order: stroke;
  font-size: 18px;
  font-weight: 700;
  text-anchor: middle;
}

.halo { stroke: var(--page) }
.hoop { stroke: var(--barn-red); stroke-dasharray: 1 1; stroke-linecap: butt }
.lean-line { stroke: var(--ink); stroke-width: 2; stroke-dasharray: 1 8; opacity: 0.55 }
