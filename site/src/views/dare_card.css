.dare-card {
  display: grid;
  grid-template: "name buttons" / 1fr auto;
  align-items: center;
  column-gap: 0.5rem;
  padding-block: 0.35rem;
}

.taken { grid-template: "name buttons" "terms keeping" "goal goal" / 1fr auto }
h2 { grid-area: name }
.taken h2 { color: var(--barn-red) }
.buttons { display: flex; grid-area: buttons; justify-content: end; gap: 0.3rem }
.open-list { background: var(--paper); box-shadow: inset 0 0 0 1px var(--ink) }

p { margin: 0; font-size: 0.92rem; line-height: 1.45 }
.terms { grid-area: terms }
.goal { grid-area: goal }
.keeping { display: flex; grid-area: keeping; align-items: center; gap: 0.3rem; color: var(--pea-green) }
.broken { color: var(--barn-red); font-weight: 700 }

@container (max-width: 34rem) {
  .taken { grid-template: "name buttons" "goal goal" "terms terms" "keeping keeping" / 1fr auto }
}
