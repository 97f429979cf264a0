.steps { display: grid; gap: 0.75rem; margin: 0; padding: 0; list-style: none }
.step { display: grid; grid-template-columns: 3fr 2fr; gap: 1.5rem; margin: 0; break-inside: avoid }
.step h4 { font-size: 1.1rem }
.costs { display: grid; gap: 0.75rem; align-content: start; padding-inline-start: 1.5rem; border-inline-start: 1px solid var(--border) }
.costs :is(p, h5) { margin: 0 }
.costs h5 { font: 600 0.85rem var(--font-sans) }
.costs ul { margin: 0.2rem 0 0; padding-inline-start: 1.1rem; list-style: disc }
.untested-here ul { display: flex; flex-wrap: wrap; column-gap: 1.75rem }
.lost-here h5, .lost-by-others h5 { color: var(--lost) }
.disputed-here h5 { color: var(--disputed) }
.untested-here h5 { color: var(--unknown) }

@media screen and (width < 44rem) {
  .step { grid-template-columns: 1fr; gap: 1rem }
  .costs { padding: 1rem 0 0; border-inline-start: 0; border-top: 1px solid var(--border) }
}
