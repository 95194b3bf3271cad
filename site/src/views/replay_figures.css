.close-up { width: 100%; height: 100%; border-radius: 8px; background: linear-gradient(#9fd3e4, #fdeec0) }

.speeds {
  display: flex;
  flex-direction: column;
  justify-content: space-evenly;
  margin: 0;
  padding: 0;
  list-style: none;
}

.speeds li {
  display: grid;
  flex: 0 1 4.6rem;
  grid-template: auto minmax(0.6rem, 1fr) / 1fr auto;
  margin: 0;
  padding: 0.2rem 0.5rem 0.45rem;
  border-radius: 6px;
  font-size: clamp(0.8rem, 3vw, 1rem);
}

.knocking { background: #fde7a6 }
.speed { font-variant-numeric: tabular-nums }
.track { position: relative; grid-column: 1 / -1; border-radius: 3px; background: #33241a12 }
.bar { position: absolute; height: 100%; background: #5ba32f; transition: left 0.25s, width 0.25s }
.downward { background: var(--barn-red) }
.zero { position: absolute; top: -2px; bottom: -2px; border-left: 2px solid var(--ink) }

.energy, .energy p { margin: 0 }
.energy b { margin-inline-end: 0.6rem }
.energy small { display: inline-block; color: var(--faded-ink) }

.shares {
  display: flex;
  height: 1.1rem;
  overflow: hidden;
  border: 1px solid var(--ink);
  border-radius: 4px;
}

.shares div { box-shadow: inset -1px 0 var(--ink); transition: width 0.25s }

/* What's lost is dark and striped, so that a pale ball's share can't be taken for it. */
.lost { background: repeating-linear-gradient(135deg, var(--ink) 0 3px, var(--faded-ink) 3px 6px) }

/* The baseball is the color of the page, so its share wears its red stitches. */
.stitched { background: repeating-linear-gradient(90deg, #c7352b 0 2px, transparent 2px 5px) center / 100% 45% no-repeat }

.key {
  display: grid;
  grid-template-columns: repeat(auto-fill, minmax(12.5em, 1fr));
  margin: 0.3rem 0 0;
  padding: 0;
  font-size: clamp(0.72rem, 3vw, 0.88rem);
  font-variant-numeric: tabular-nums;
  list-style: none;
}

.key li { display: flex; align-items: center; gap: 0.35em; margin: 0; white-space: nowrap }
.swatch { flex: none; width: 1em; height: 1em; border: 1px solid var(--ink); border-radius: 3px }
