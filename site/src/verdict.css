.verdict {
  display: flex;
  flex-wrap: wrap;
  gap: 0.75rem 1.5rem;
  align-items: center;
  padding: 0.9rem 1.1rem;
  border: 1px solid var(--border);
  border-inline-start: 4px solid var(--edge, var(--muted-foreground));
  border-radius: var(--radius);
  background: var(--card);
}

.verdict > p { flex: 1 1 20rem; max-width: none; margin: 0; overflow-wrap: anywhere }
.success-edge { --edge: var(--kept) }
.warning-edge { --edge: var(--unknown) }
.danger-edge { --edge: var(--lost) }
textarea { min-height: 5rem }
