.scroller { position: relative; overflow-x: auto }
.trails { width: 100%; print-color-adjust: exact }
.trails tbody :is(th, td) { height: 2.3rem; padding-block: 0; border: 0 }
.trails tbody th { width: 15rem; color: inherit; font-size: inherit; font-weight: 500 }
.step { text-align: center }

/* A cell draws the line that comes in to its dot, and the line that goes out. */
.mark { position: relative; min-width: 3rem; padding: 0; text-align: center }

.mark::before, .mark::after {
  content: "";
  position: absolute;
  top: calc(50% - 1px);
  width: 50%;
  border-top: 2px solid var(--kept);
}

.mark::before { left: 0 }
.mark::after { right: 0 }

:is(.untested_here, .disputed_here, .in_doubt)::after,
:is(.untested_here, .disputed_here, .in_doubt) + .mark::before {
  border-top: 2px dashed var(--unknown);
}

.lost_here::after, .gone::before, .gone::after, .dot.dot-gone { display: none }

.dot {
  position: relative;
  z-index: 1;
  display: grid;
  place-content: center;
  width: 1.35rem;
  height: 1.35rem;
  margin: auto;
  border-radius: 50%;
  background: var(--kept);
  color: var(--background);
  font-size: 0.8rem;
  font-weight: 700;
}

.dot :global(svg) { width: 0.85rem; height: 0.85rem; stroke-width: 3 }
.dot-lost_here { background: var(--lost) }
.dot-untested_here { background: var(--unknown) }
.dot-disputed_here { border-radius: 3px; background: var(--disputed) }
.dot-in_doubt { border: 1px solid; background: var(--background); color: var(--unknown) }

.legend { display: flex; flex-wrap: wrap; gap: 0.4rem 1.25rem; print-color-adjust: exact }
.legend small { display: flex; gap: 0.35rem; align-items: center }
.legend .dot { scale: 0.8 }

.fate { width: 7rem; font-weight: 600 }
.preserved { color: var(--kept) }
.unknown { color: var(--unknown) }
.lost { color: var(--lost) }

@media screen and (width < 44rem) {
  .trails { font-size: 0.8rem }
  .trails :is(th, .fate) { padding-inline: 0.3rem }
  .trails tbody th { width: auto; height: 2.75rem; line-height: 1.15 }
  .program { display: none }
  .mark { min-width: 2.25rem }
  .fate { width: 4.5rem }
}

/* Paper can't scroll, so the steps share what room there is. A long chain's go by their numbers. */
@media print {
  .trails { table-layout: fixed }
  .trails thead th:first-child { width: 11rem }
  .trails .end-fate { width: 6.5rem }
  .trails.run thead th:first-child { width: 8rem }
  .trails.run :is(.end-fate, .fate) { width: 5rem; padding-inline: 0.25rem }
  .trails .step { padding-inline: 0.1rem }
  .long .program { display: none }
}
