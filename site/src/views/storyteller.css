.storyteller { display: flex; flex: 1; flex-direction: column; gap: 0.4rem }
.teller { display: flex; align-items: center; gap: 0.6rem; line-height: 1.2 }
.teller :global(svg) { width: 2.9rem; height: 2.9rem }

/* A long tale scrolls, and doesn't stretch the page. */
.tale { flex: 1 0 9rem; overflow-y: auto; contain: size }

p { margin: 0; font-size: 0.95rem; line-height: 1.3 }
p + p { margin-top: 0.4rem }
.opening { font-style: italic }
.ending { font-weight: 700 }
.ringer { padding: 0.15rem 0.4rem; border-radius: 4px; background: #fde7a6 }
.near-miss { padding: 0.1rem 0.4rem; border-radius: 4px }
.tip { padding: 0.35rem 0.5rem; border-radius: 6px; background: #e6efcf; font-size: 0.86rem }
