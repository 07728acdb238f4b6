.batch { display: grid; grid-template-columns: repeat(2, minmax(0, 1fr)); column-gap: 1rem; margin-bottom: 1rem }
header, .batch p { grid-column: 1 / -1 }
header { display: flex; align-items: baseline; justify-content: space-between }
h3 { font-size: 1.1rem }
.batch p { margin: 0 0 0.5rem; color: var(--muted-foreground); font-size: 0.8rem }
figure { margin: 0 }
figcaption { margin: 0.2rem; font-size: 0.75rem; text-align: center }

/* The strip along the foot is the bar that a press operator checks the inks by. */
.side {
  display: grid;
  grid-template: repeat(4, 1fr) / repeat(4, minmax(0, 1fr));
  padding: 3% 3% 6%;
  background:
    repeating-linear-gradient(90deg, #00a3e0 0 7px, #e0218a 0 14px, #ffd400 0 21px, #222 0 28px)
      50% 98.5% / 70% 1.4% no-repeat,
    var(--paper);
  box-shadow: 0 1px 3px #0004, 3px 3px 0 #e4ddcd, 3px 4px 3px #0003;
}

.position { position: relative; padding: 5%; outline: 1px dashed #cfc7b6; outline-offset: -0.5px }
.upside-down { rotate: 180deg }

/* The underline tells a 6 from a 9. */
.folio {
  position: absolute;
  inset: 50% auto auto 50%;
  translate: -50% -50%;
  color: #756e62;
  font-weight: 700;
  text-decoration: underline;
  pointer-events: none;
}

.folio:not(:only-child) {
  z-index: 2;
  inset: auto auto 0 0;
  translate: none;
  padding-inline: 0.3rem;
  border-radius: 3px;
  background: var(--ink);
  color: white;
  font-size: 0.7rem;
}
