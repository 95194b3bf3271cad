.dare-list {
  width: min(44rem, 100vw - 1rem);
  max-width: none;
  padding: 0.8rem 1rem 1rem;
  border: 2px solid var(--ink);
  background: var(--page);
  color: var(--ink);
}

header { display: flex; align-items: center; gap: 0.5rem; margin: 0 }
h2 { flex: 1; margin: 0; color: var(--barn-red); font: 700 1.15rem var(--font-heading) }
small, .hint { color: var(--faded-ink); font-size: 0.88rem }
.hint { margin: 0; font-style: italic }

ol { margin: 0.5rem 0 0; padding: 0; list-style: none }
li { display: flex; flex-wrap: wrap; align-items: center; gap: 0.15rem 0.6rem; margin: 0; padding: 0.2rem 0; border-top: 1px dotted var(--rule) }

.choice { display: grid; flex: 1 1 21rem; justify-content: start; gap: 0; padding: 0.25rem 0.5rem; border-radius: 6px; line-height: 1.25 }
.choice:hover { background: var(--paper) }
.choice[aria-current="true"] { background: #fde7a6; box-shadow: inset 3px 0 var(--barn-red) }

.best { display: flex; align-items: center; gap: 0.5rem; margin-inline-start: auto }
.best p { margin: 0; font-size: 0.92rem }
.best button { background: var(--paper); box-shadow: inset 0 0 0 1px var(--ink) }
.is-won b { color: var(--pea-green) }
