.results { display: grid; gap: 0.5rem; align-content: start; align-self: stretch }
.results ul { display: grid; gap: 0.4rem; margin: 0; padding: 0; list-style: none }
.results li { display: grid; grid-template-columns: auto 1fr; gap: 0.5rem; margin: 0 }
.results li > :global(svg) { margin-top: 0.2em }
.results small { display: block; color: var(--muted-foreground) }
.kept :global(svg) { color: var(--kept) }
.lost :global(svg) { color: var(--lost) }
.results h3 { margin: 0 }
.entry { display: grid; grid-template-columns: minmax(0, 1fr) 18rem; gap: 3rem; align-items: start; margin-top: 2rem }

@media (width < 56rem) {
  .entry { grid-template-columns: minmax(0, 1fr); gap: 2rem }
}
