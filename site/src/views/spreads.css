.spreads { display: grid; grid-template-columns: repeat(auto-fill, minmax(max(9.5rem, 17%), 1fr)); gap: 0.6rem 0.8rem }
.spread { display: grid; grid-template-columns: repeat(2, minmax(0, 1fr)) }

figure { margin: 0 }
figure.right { grid-column: 2; text-align: right }
figcaption { margin: 0.15rem 0 0; color: var(--muted-foreground); font-size: 0.7rem }
