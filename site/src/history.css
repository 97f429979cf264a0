.history { margin: 0 0 0 0.3rem; padding: 0; list-style: none }

li {
  position: relative;
  display: grid;
  gap: 0.15rem;
  margin: 0;
  padding: 0 0 1.25rem 1.25rem;
  border-inline-start: 2px solid var(--border);
  overflow-wrap: anywhere;
}

li:last-child { border-color: transparent }

li::before {
  content: "";
  position: absolute;
  inset: 0.4rem auto auto -6px;
  width: 10px;
  height: 10px;
  border-radius: 50%;
  background: var(--muted-foreground);
}

.deed { margin: 0 }
button { justify-self: start }
.changes { width: min(44rem, 100vw - 2rem) }
small { color: var(--muted-foreground) }
blockquote { margin: 0.25rem 0 0; white-space: pre-wrap }
