.poster {
  display: flex;
  flex-direction: column;
  gap: 0.5rem;
  max-width: 110rem;
  min-height: 100dvh;
  margin: auto;
  padding: 0.5rem 0.9rem 0.9rem;
  background: var(--paper);
  color: var(--ink);
}

main {
  display: grid;
  flex: 1;
  grid-template: "bench middle telling" 1fr / 21.5rem minmax(0, 1fr) clamp(18rem, 22vw, 24rem);
  gap: 0.7rem;
}

main > div { display: flex; flex-direction: column; gap: 0.7rem }
.bench { grid-area: bench }
.middle { grid-area: middle; container-type: inline-size }
.telling { grid-area: telling }

@media (max-width: 68rem) {
  main { grid-template: "bench middle" minmax(36rem, auto) "telling telling" auto / 21.5rem minmax(0, 1fr) }
  .telling { display: grid; grid-template-columns: 1fr 19rem }
}

/* On a phone, the picture and its buttons fit the first screen, with the chest just below them. */
@media (max-width: 44rem) {
  .poster { padding-inline: 0.5rem }
  main { grid-template: "middle" auto "bench" auto "telling" auto / minmax(0, 1fr) }
  .telling { grid-template: 24rem auto / minmax(0, 1fr) }
}
