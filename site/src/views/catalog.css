.catalog { display: grid; gap: 0.9rem }
h2 { margin-bottom: 0.35rem; font-size: 1.1rem }

ul {
  margin: 0;
  padding: 0;
  border: 1px solid var(--border);
  border-top: 3px solid var(--tone);
  border-radius: 0 0 var(--radius) var(--radius);
  background: var(--card);
}

li { display: flex; align-items: center; gap: 0.6rem; padding: 0.55rem 0.6rem }
li + li { border-top: 1px solid var(--border) }

.words { flex: 1; display: grid; line-height: 1.3; overflow-wrap: anywhere }
small { color: var(--muted-foreground); font-size: 0.72rem }
.link { min-height: 1.5rem; font-size: inherit; text-decoration: underline }
.outlook { color: var(--primary-text); font-weight: 600 }
.outlook.free { color: var(--free) }

.tick { justify-self: start; align-items: center; gap: 0.35rem; margin: 0; padding-top: 0.25rem; font-size: 0.75rem; font-weight: 400 }
.tick input { margin: 0 }

.stepper { display: flex; align-items: center; gap: 3px }
.count { width: 2.1rem; height: 1.75rem; min-height: 0; padding: 0; text-align: center; font-weight: 700 }

/* A small page, with the piece's share of it inked in. */
.glyph {
  flex: none;
  width: 1.6rem;
  height: 2.15rem;
  padding: 2px;
  border: 1px solid #b9b1a2;
  background: linear-gradient(var(--tone) 0 0) no-repeat content-box var(--paper);
  background-clip: border-box;
}

.glyph[data-share=eighth] { background-size: 50% 25% }
.glyph[data-share=quarter] { background-size: 50% 50% }
.glyph[data-share=half] { background-size: 100% 50% }

.glyph[data-share=spread] {
  height: 1.2rem;
  background-image: linear-gradient(90deg, var(--tone) 47%, #0000 0 53%, var(--tone) 0);
}
