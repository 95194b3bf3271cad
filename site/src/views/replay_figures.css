.close-up { width: 100%; height: 100%; border-radius: 8px; background: linear-gradient(#9fd3e4, #fdeec0) }

.speeds {
  display: flex;
  flex-direction: column;
  justify-content: space-evenly;
  margin: 0;
  padding: 0;
  list-style: none;
}

li {
  display: grid;
  flex: 0 1 4.6rem;
  grid-template: auto minmax(0.6rem, 1fr) / 1fr auto;
  margin: 0;
  padding: 0.2rem 0.5rem 0.45rem;
  border-radius: 6px;
  font-size: clamp(0.8rem, 3vw, 1rem);
}

.knocking { background: #fde7a6 }
.speed { font-variant-numeric: tabular-nums }
.track { position: relative; grid-column: 1 / -1; border-radius: 3px; background: #33241a12 }
.bar { position: absolute; height: 100%; background: #5ba32f; transition: left 0.25s, width 0.25s }
.downward { background: var(--barn-red) }
.zero { position: absolute; top: -2px; bottom: -2px; border-left: 2px solid var(--ink) }

.energy, .energy p { margin: 0 }
.energy b { margin-inline-end: 0.6rem }
.energy small { display: inline-block; color: var(--faded-ink) }

.shares {
  display: flex;
  height: 1.1rem;
  overflow: hidden;
  border: 1px solid var(--ink);
  border-radius: 4px;
  background: repeating-linear-gradient(135deg, transparent 0 5px, var(--rule) 5px 7px);
}

.shares div { transition: width 0.25s }
