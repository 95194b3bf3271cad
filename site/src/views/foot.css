.subtitle {
  position: absolute;
  inset: auto 0.4rem 0.4rem;
  width: fit-content;
  margin: 0 auto;
  padding: 0.2rem 0.7rem;
  border-radius: 8px;
  background: var(--page);
  font-size: clamp(0.8rem, 1.3vw, 1.15rem);
  font-style: italic;
  line-height: 1.2;
  text-align: center;
}

.near-miss { border: 1px dashed var(--ink); background: #dfe3e6; font-style: normal }
