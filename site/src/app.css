.poster {
  display: flex;
  flex-direction: column;
  gap: 0.5rem;
  max-width: 110rem;
  min-height: 100dvh;
  margin: auto;
  padding: 0.5rem 0.9rem 0.9rem;
  background: var(--paper);
  color: var(--ink);
}

main {
  display: grid;
  flex: 1;
  grid-template: "bench middle telling" 1fr / 21.5rem minmax(0, 1fr) clamp(18rem, 22vw, 24rem);
  gap: 0.7rem;
}

main > div { display: flex; flex-direction: column; gap: 0.7rem }
.bench { grid-area: bench }
.middle { grid-area: middle }
.telling { grid-area: telling }
