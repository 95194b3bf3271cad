.controls { display: flex; flex-wrap: wrap; align-items: center; gap: 0.5rem 0.7rem; padding-block: 0.5rem }
label { flex: 100 1 11rem; gap: 0; font-weight: 400 }
label :global(input) { width: 100%; margin: 0 }
button { flex: 1 0 auto; min-height: 2.8rem }
.let-go { padding-inline: 1.2rem; font: 700 1.1rem var(--font-heading) }
.let-go[aria-disabled="true"] { opacity: 0.5 }
button:not(.let-go) { background: var(--paper); box-shadow: inset 0 0 0 1px var(--ink) }

@media (max-width: 56rem) {
  label { flex-basis: 100% }
}
