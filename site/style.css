@import "stet/look";

/* Blue-black ink on warm paper. The build works out the page's other colors from this one. */
@palette { color: #24488a; gray: warm }

:root {
  --font-heading: "Iowan Old Style", "Palatino Linotype", Palatino, Charter, Georgia, serif;
  --radius: 6px;
  --kept: light-dark(#1c7345, #62c992);
  --lost: light-dark(#b3261e, #f2897f);
  --unknown: light-dark(#8f5d00, #e5b451);
  --disputed: light-dark(#7038a8, #c7a0f0);
}

.brand { font-family: var(--font-heading); white-space: nowrap }
nav .badge { padding-inline: 0.45em; border-radius: 1em; background: var(--primary); color: var(--primary-foreground) }
.entry-form, .alert { max-width: none }
.short-form { max-width: 30rem }

.sign-in { width: 100%; max-width: 24rem; margin-inline: auto }
.centered { max-width: 30rem; margin-inline: auto; padding: 10vh 1rem 2rem }
.empty > :is(.row, .button) { margin-top: 1rem }
.emblem { width: 2.5rem; height: 2.5rem; color: var(--primary-text) }
.signed-out { visibility: hidden }
.sign-in-again { width: 26rem; border: 0; background: none; box-shadow: none }
.sign-in-again[open] { display: grid; gap: 1rem }
.sign-in-again > .row { order: -1 }
.sign-in-again::backdrop { background: var(--background) }
.roomy { --gap: 2rem }
.roomy > * { --gap: 0.75rem }
.method { white-space: pre-wrap; overflow-wrap: anywhere; max-width: 70ch }
.pickers { --gap: 1rem }
.pickers > * { flex: 1 1 14rem; min-width: 0 }
.pickers input { width: 100% }

.eyebrow {
  margin-block: 0.5rem;
  color: var(--muted-foreground);
  font: 600 0.75rem var(--font-sans);
  letter-spacing: 0.06em;
  text-transform: uppercase;
}

.picker { display: grid; gap: calc(var(--spacing) * 1.5); align-content: start }
.pickers > .feature-picker { flex: 2 1 18rem }

.part-fields > *, .pickers.part-fields > .feature-picker { flex: none }
.part-fields .target { flex: 1 }
.part > * { margin-block: 0 }
.part > header { display: flex; flex-wrap: wrap; gap: 0.5rem 1rem; align-items: start; justify-content: space-between }
.part h2 { font-size: 1.2rem; overflow-wrap: anywhere }
.part h2 .badge { font-family: var(--font-sans); vertical-align: middle }
.programs { columns: 18rem; margin: 0; overflow-wrap: anywhere }
.programs li { break-inside: avoid }
.outage { display: block; color: var(--lost); overflow-wrap: anywhere }
.dates { padding: 0; list-style: none }
.doubts, .changed { display: block }
.doubts ul { margin: 0.25rem 0 0 }

@media screen {
  .folded > .stack { display: none }
}

/* An admin's seven links leave little room in the top bar, until they move to the bottom on a phone. */
@media (width < 80rem) {
  .own-name { display: none }
}

@media screen and (46rem <= width < 68rem) {
  .app-name { position: absolute; clip-path: inset(50%) }
}

@media screen and (48rem <= width < 56rem) {
  .shell > header nav svg { display: none }
}

@media print {
  .screen-only { display: none }
  .part { padding: 1rem 0 0; border-width: 2px 0 0; border-radius: 0; break-inside: auto }
  main { overflow-wrap: anywhere }
}
