.finding {
  display: grid;
  grid-template-columns: minmax(8rem, 15rem) auto 1fr;
  gap: 0.4rem 1rem;
  align-items: center;
  min-height: 3.1rem;
  padding-block: 0.3rem;
  border-top: 1px solid var(--border);
}

.finding input { width: 100% }
.kept[aria-pressed=true] { background: var(--kept); color: var(--background) }
.lost[aria-pressed=true] { background: var(--lost); color: var(--background) }
textarea { min-height: 5.5rem }

@media (width < 44rem) {
  .finding { grid-template-columns: 1fr auto }
  .finding > :nth-child(3) { grid-column: 1 / -1 }
}
