.subtitle {
  position: absolute;
  inset: auto 0.4rem 0.4rem;
  width: fit-content;
  margin: 0 auto;
  padding: 0.2rem 0.7rem;
  border-radius: 8px;
  font-size: clamp(0.8rem, 1.3vw, 1.15rem);
  line-height: 1.2;
  text-align: center;
}

.subtitle:not(.near-miss) { background: var(--page); font-style: italic }
