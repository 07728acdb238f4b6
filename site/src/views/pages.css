/* The columns repeat in pairs, so that facing pages are never split between rows. */
.pages {
  --page-column: minmax(max(5rem, 9%), 1fr);
  display: grid;
  grid-template-columns: repeat(auto-fill, var(--page-column) var(--page-column));
  row-gap: 0.6rem;
  margin-inline: -0.4rem;
}

figure { margin: 0 0 0 0.4rem; break-inside: avoid }
figure.right { margin: 0 0.4rem 0 0; text-align: right }
figure:first-child { grid-column: 2 }
figcaption { margin: 0.15rem 0 0; color: var(--muted-foreground); font-size: 0.7rem }
