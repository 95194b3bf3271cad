header { display: flex; flex-wrap: wrap; align-items: center; gap: 0 1rem }
.motto { margin: 0; color: var(--faded-ink); font-style: italic }

h1 {
  margin: 0;
  color: var(--barn-red);
  font-size: clamp(1.25rem, 5vw, 1.9rem);
  font-weight: 800;
  text-shadow: 2px 2px 0 #f6cd6b;
  white-space: nowrap;
}

.tools { display: flex; margin-inline-start: auto }
.record { font-weight: 700 }
.help { border: 2px solid var(--ink); background: var(--page) }
.help h2 { color: var(--barn-red); font: 700 1.15rem var(--font-heading) }
