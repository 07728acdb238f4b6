.closeup { width: 34rem; max-width: calc(100vw - 1.5rem) }
.closeup:has(.clues) { width: 54rem }
h2 { font-size: 1.5rem; overflow-wrap: anywhere }
.facts { color: var(--muted-foreground) }

.proof {
  display: flex;
  flex-wrap: wrap;
  gap: 1.25rem;
  padding: 1rem;
  border: 1px solid var(--border);
  background: var(--paper);
  color: var(--ink);
}

.picture { flex: 1 1 25rem; height: min(26rem, 70vw, 60vh); container-type: size; align-content: center }
.clues { flex: 1 1 19rem; display: grid; grid-template-columns: 1fr 1fr; gap: 0.75rem; font-size: 0.76rem }
h3 { margin-bottom: 0.25rem; color: var(--tone) }
