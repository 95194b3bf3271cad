.dare-card {
  display: grid;
  grid-template: "name buttons" / 1fr auto;
  align-items: center;
  column-gap: 0.5rem;
  padding-block: 0.35rem;
}

.taken { grid-template: "name buttons" "terms keeping" "goal outcome" 1.9rem / 1fr auto }
h2 { grid-area: name }
.taken h2 { color: var(--barn-red) }
.buttons { display: flex; grid-area: buttons; justify-content: end; gap: 0.3rem }
.open-list { background: var(--paper); box-shadow: inset 0 0 0 1px var(--ink) }

p { margin: 0; font-size: 0.92rem; line-height: 1.45 }
.terms { grid-area: terms }
.goal { grid-area: goal }
.keeping { display: flex; grid-area: keeping; align-items: center; justify-self: end; gap: 0.3rem; color: var(--pea-green) }
.broken { color: var(--barn-red); font-weight: 700 }

.outcome { grid-area: outcome }

.last-drop {
  display: flex;
  align-items: center;
  justify-content: center;
  gap: 0.4rem;
  padding: 0.1rem 0.6rem;
  border-radius: 6px;
  background: var(--ink);
  color: var(--page);
  font-size: 1rem;
  white-space: nowrap;
}

.last-drop small { color: inherit }
.fanfare { background: var(--gold); color: var(--ink); font-family: var(--font-heading) }

@media (prefers-reduced-motion: no-preference) {
  .fanfare { animation: cheer 0.7s ease-out 3 }
  .fanfare :global(svg) { animation: wave 0.175s ease-in-out 12 alternate }
}

@keyframes cheer { from { box-shadow: 0 0 0 0 var(--gold) } to { box-shadow: 0 0 0 1rem transparent } }
@keyframes wave { to { scale: 1.4; rotate: -20deg } }

/* The verdict's room is kept for it, so that the chest doesn't jump as a drop ends. */
@container (max-width: 38rem) {
  .taken { grid-template: "name buttons" "outcome outcome" 2.1rem "terms terms" "goal goal" "keeping keeping" / 1fr auto }
  .keeping { justify-self: start }
  .outcome:not(:has(p))::before { content: "The verdict comes when the pea lands."; color: var(--faded-ink); font-style: italic }
}
