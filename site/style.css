@import "stet/look";

@palette { color: #b23a26; gray: warm }

/* The page is a county fair poster, so it keeps its paper and ink in dark mode too. */
:root {
  --ink: #33241a;
  --faded-ink: #6d5844;
  --paper: #f3e6c8;
  --page: #fffaec;
  --rule: #dcc9a0;
  --barn-red: #b23a26;
  --pea-green: #3c7420;
  --ribbon-blue: #2456b8;
  --gold: #f2b632;
  --font-sans: "Iowan Old Style", Charter, Georgia, "Liberation Serif", serif;
  --font-heading: Rockwell, "Roboto Slab", "DejaVu Serif", Georgia, serif;
  --font-size: 1rem;
  --radius: 8px;

  /* Everything grows with a large window, and not just the picture. */
  font-size: max(100%, min(1.1vw, 2.05vh));
}

body { background: var(--paper); color: var(--ink) }

.panel {
  padding: 0.6rem 0.75rem 0.75rem;
  border: 2px solid var(--ink);
  border-radius: 12px;
  background: var(--page);
}

.panel > header {
  display: flex;
  align-items: baseline;
  justify-content: space-between;
  gap: 0.5rem;
  margin-bottom: 0.4rem;
}

.panel h2 { margin: 0; font: 700 0.95rem var(--font-heading) }
.panel small { color: var(--faded-ink); font-size: 0.82rem }

/* A near miss has the same look in her tale and at the foot of the picture. */
.near-miss { border: 1px dashed var(--ink); background: #dfe3e6 }

.toast { border: 2px solid var(--ink); background: #fde7a6; color: var(--ink); font-weight: 700 }

/* In their usual corner, toasts would cover the very ribbons that they announce. */
.toasts { --toasts-inset: auto auto 1rem 1rem }
