header {
  display: grid;
  grid-template: "title motto record tools" / auto 1fr auto auto;
  align-items: center;
  column-gap: 1rem;
}

.motto { grid-area: motto; margin: 0; color: var(--faded-ink); font-style: italic }

h1 {
  grid-area: title;
  margin: 0;
  color: var(--barn-red);
  font-size: clamp(1.25rem, 5vw, 1.9rem);
  font-weight: 800;
  text-shadow: 2px 2px 0 #f6cd6b;
  white-space: nowrap;
}

.tools { display: flex; grid-area: tools; margin-inline-start: auto }
.record { grid-area: record; font-weight: 700 }
.help { border: 2px solid var(--ink); background: var(--page) }
.help li + li { margin-top: 0.4rem }
.help h2 { color: var(--barn-red); font: 700 1.15rem var(--font-heading) }

@media (max-width: 72rem) {
  header { grid-template: "title record tools" "motto motto motto" / 1fr auto auto }
}

@media (max-width: 44rem) {
  header { grid-template: "title title tools" "motto record record" / 1fr auto auto; column-gap: 0 }
  .motto, .record { font-size: 0.85rem; line-height: 1.15 }
}
