@import "stet/look";

@palette { color: #c8322b; gray: warm; buttons: ink }

:root {
  --radius: 6px;
  --font-size: 14px;
  --font-heading: "Iowan Old Style", Charter, Georgia, "Liberation Serif", serif;

  --desk: light-dark(#efe9dc, #1b1917);
  --free: light-dark(#14683c, #7fd6a2);

  /* The magazine is printed on paper, so these stay the same in the dark. */
  --paper: #fffdf7;
  --ink: #221f1c;
  --red-ink: #c8322b;
  --spare-hatch: repeating-linear-gradient(135deg, #9fd3b3 0 1.5px, #e6f5ea 1.5px 6px);
}

html, body { background: var(--desk) }
h2, h3 { font-family: var(--font-heading) }
[role=tablist] { flex-wrap: wrap; row-gap: 0 }
.hint { margin: 0.75rem 0; color: var(--muted-foreground); font-size: 0.8rem }

/* Each family of pieces has one of the printer's inks. */
[data-family=crossword] { --tone: #0b76a8; --tint: #d5ecf7 }
[data-family=maze] { --tone: #b82a6e; --tint: #fbe0ec }
[data-family=advert], [data-type=advert] { --tone: #d99a00; --tint: #ffe9a3 }

/* The publisher's own kinds are colored by their type. */
[data-family=own], [data-type=puzzle] { --tone: #7250c0; --tint: #dccff7 }
[data-type=editorial] { --tone: #66707c; --tint: #dfe2e6 }

.ledger {
  margin-inline: 0;
  border: 1px solid var(--border);
  border-radius: var(--radius);
  background: var(--background);
  font-size: 0.8rem;
}

.ledger .link { color: inherit }
.ledger td { height: 2.1rem; padding-block: 0.2rem }
.ledger tr:has([data-verdict=chosen]) { --row-background: color-mix(in srgb, var(--free) 12%, var(--card)) }

/* Only the summary and the bill are printed, or else the reason that there's no bill. */
@media print {
  :root { --desk: white }
  body > :not(.app), .app > :not(main), .picking, .aspects, .room button, .unticked { display: none }
}
