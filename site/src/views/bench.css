.chest {
  display: grid;
  grid-template-columns: repeat(3, minmax(0, 1fr));
  gap: 4px;
  padding: 5px;
  border-radius: 8px;
  background: #7a4e2b;
}

.chest button {
  display: grid;
  justify-items: center;
  gap: 0;
  padding: 4px 0;
  border-radius: 5px;
  background: #f6e7c3;
  line-height: 1.15;
  text-align: center;
}

.chest button:hover { background: #fff6dc }
.chest button:focus-visible { outline: 3px solid var(--gold); outline-offset: 0 }
.chest b { font-size: 0.78rem; letter-spacing: -0.01em }
.chest small { font-size: 0.76rem }
.chest :global(svg) { width: 2.1rem; height: 2.1rem; transition: translate 0.15s, opacity 0.15s }
.chest button:hover :global(svg) { translate: 0 -2px }

/* A ball that's on the stack leaves a hollow behind. */
.chest button[aria-pressed="true"] { background: #4d2f18; color: #f1dfba }
.chest button[aria-pressed="true"] small { color: inherit }
.chest button[aria-pressed="true"] :global(svg) { opacity: 0.25 }

.pile { flex: 1 }
.entry { display: flex; flex: 1; align-items: center; gap: 0.4rem; white-space: nowrap }
.entry :global(svg) { width: 1.6rem; height: 1.6rem }
.entry b { font-size: 0.9rem }
.entry small { margin-inline-start: auto }
.rider { padding: 0 calc(1.6rem + 5px) 2px calc(2rem + 5px) }
.pile :global(ul) { gap: 2px }
.pile :global(li) { gap: 4px; min-height: 0; padding: 0; border-color: var(--rule) }
.pile :global(li button) { margin: 0 }

.vacancy {
  margin: 4px 0 0;
  padding: 3px;
  border: 1px dashed var(--faded-ink);
  border-radius: 6px;
  color: var(--faded-ink);
  font-size: 0.88rem;
  font-style: italic;
  text-align: center;
}
