.tiles { display: grid; grid-template-columns: repeat(auto-fill, minmax(15rem, 1fr)); gap: 0.75rem }

.tile {
  display: flex;
  gap: 0.75rem;
  align-items: center;
  justify-content: start;
  padding: 0.8rem 1rem;
  border: 1px solid var(--border);
  border-radius: var(--radius);
  background: var(--card);
  text-align: start;
}

.tile:hover { border-color: var(--primary) }
.tile small { display: block }
.tile :global(svg) { flex: none; width: 1.5rem; height: 1.5rem; color: var(--primary-text) }
.dead-end { margin-top: 2rem; border-inline-start: 4px solid var(--unknown) }
