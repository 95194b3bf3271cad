.ladder { margin: 0; padding: 0; list-style: none }
li { margin: 0 }
li + li { border-top: 1px dotted var(--rule) }

.ladder button {
  display: flex;
  align-items: center;
  gap: 0.45rem;
  width: 100%;
  min-height: 24px;
  padding: 0 0.3rem;
  border-radius: 4px;
  font-size: 0.92rem;
}

.ladder button:hover { background: var(--paper) }
.height { margin-inline-start: auto; color: var(--faded-ink) }
.mark { display: flex; color: var(--rule) }
.cleared { color: var(--pea-green) }
.ribbon { color: var(--ribbon-blue) }
.ribbon :global(svg) { fill: #8fb4f5 }
.hint { display: block; margin-top: 0.2rem; font-style: italic; line-height: 1.2; text-align: center }
