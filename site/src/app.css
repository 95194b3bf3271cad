.poster {
  display: flex;
  flex-direction: column;
  gap: 0.5rem;
  max-width: 110rem;
  min-height: 100dvh;
  margin: auto;
  padding: 0.5rem 0.9rem 0.9rem;
  background: var(--paper);
  color: var(--ink);
}

.masthead { display: flex; align-items: center; gap: 0 1rem }
.masthead p { margin: 0; color: var(--faded-ink); font-style: italic }

h1 {
  margin: 0;
  color: var(--barn-red);
  font-size: clamp(1.25rem, 5vw, 1.9rem);
  font-weight: 800;
  text-shadow: 2px 2px 0 #f6cd6b;
  white-space: nowrap;
}

main {
  display: grid;
  flex: 1;
  grid-template: "bench middle telling" 1fr / 21.5rem minmax(0, 1fr) clamp(18rem, 22vw, 24rem);
  gap: 0.7rem;
}

main > div { display: flex; flex-direction: column; gap: 0.7rem }
.bench { grid-area: bench }
.middle { grid-area: middle }
.telling { grid-area: telling }
