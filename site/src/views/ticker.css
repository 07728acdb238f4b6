.ticker { display: none }

@media screen and (width < 78rem) {
  .ticker {
    position: fixed;
    inset: auto 0 0;
    z-index: 5;
    display: flex;
    align-items: center;
    justify-content: space-between;
    padding: 0.5rem 1rem;
    border-top: 1px solid var(--border);
    background: var(--ink);
    color: var(--paper);
  }
}

p { margin: 0 }
b { font: 700 1.35rem var(--font-heading) }
button { color: inherit; text-decoration: underline }
