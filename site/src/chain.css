.route { display: flex; flex-wrap: wrap; align-items: center; gap: 0.6rem 0.4rem; print-color-adjust: exact }

.stop {
  display: flex;
  gap: 0.5rem;
  align-items: center;
  padding: 0.7rem 0.9rem;
  border: 1px solid var(--border);
  border-radius: var(--radius);
  background: var(--card);
  font-weight: 600;
}

.stop:first-child, .stop:last-child {
  border-color: var(--primary);
  background: var(--primary);
  color: var(--primary-foreground);
}

/* A program's name sits above an arrow, which is drawn by the two pseudo-elements. */
.leg {
  position: relative;
  flex: 1 0 auto;
  max-width: 100%;
  padding: 0 0.5rem 1.9em;
  color: var(--primary-text);
  font-size: 0.85rem;
  text-align: center;
}

.leg::before, .leg::after { content: ""; position: absolute; border: 0 solid }
.leg::before { inset: auto 2px 1.55em 0; border-top-width: 2px }
.leg::after { inset: auto 2px calc(1.55em - 3px) auto; width: 8px; height: 8px; border-width: 2px 2px 0 0; rotate: 45deg }

@media screen and (width < 44rem) {
  .route { flex-flow: column; align-items: stretch }
  .leg { margin-inline-start: 1.35rem; padding: 0.6rem 0.9rem; text-align: start }
  .leg::before { inset: 0 auto 1px 0; border-width: 0 0 0 2px }
  .leg::after { inset: auto auto 1px -3px; rotate: 135deg }
}
