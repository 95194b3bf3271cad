.replay {
  width: min(50rem, 100vw - 1rem);
  max-width: none;
  padding: 0.8rem 1rem 1rem;
  border: 2px solid var(--ink);
  background: var(--page);
  color: var(--ink);
}

header { display: flex; align-items: center; justify-content: space-between; margin: 0 }
h2 { margin: 0; color: var(--barn-red); font: 700 1.15rem var(--font-heading) }
.figures { display: grid; grid-template: clamp(17rem, 50dvh, 26rem) / minmax(0, 1fr) minmax(0, 2fr); gap: 0.8rem; margin: 0.4rem 0 0 }
.caption { min-height: 2.6em; margin: 0.7rem 0 0; font-size: 1.05rem; font-style: italic; line-height: 1.3 }
.transport { display: flex; align-items: center; gap: 0.4rem; margin-top: 0.8rem }
.transport :global(input) { flex: 1; min-width: 0 }

@media (max-width: 40rem) {
  .figures { grid-template: 19rem / minmax(0, 2fr) minmax(0, 3fr); gap: 0.2rem }
  .caption { min-height: 3.9em }
}
