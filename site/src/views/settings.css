.settings { display: grid; gap: 0.9rem; container-type: inline-size }

section {
  display: grid;
  grid-template-columns: repeat(3, minmax(0, 1fr));
  gap: 0.7rem 0.9rem;
  align-items: end;
  padding: 0.9rem 1rem 1.1rem;
  border: 1px solid var(--border);
  border-radius: var(--radius);
  background: var(--card);
}

h3 { grid-column: 1 / -1; margin: 0; font-size: 1.1rem }
section .hint { grid-column: 1 / -1; margin: 0 }
label { margin: 0; overflow-wrap: anywhere }
.unit { flex: none; font-size: 0.75rem; font-weight: 400 }
.input:has(:invalid) { outline: 2px solid var(--destructive) }

.offer { grid-column: 1 / -1; display: grid; grid-template-columns: subgrid; align-items: center; row-gap: 0.4rem }
.offer + .offer { padding-top: 0.7rem; border-top: 1px dashed var(--border) }

@container (width < 32rem) {
  section { grid-template-columns: repeat(2, minmax(0, 1fr)) }
  .offer > :first-child { grid-column: 1 / -1 }
}
