/* The mask gives the foot of the bill a torn edge. */
.receipt {
  padding: 1.1rem 1.25rem 1.75rem;
  border-top: 3px solid var(--foreground);
  background: light-dark(var(--paper), #2a2724);
  mask: conic-gradient(from -45deg at bottom, #000 90deg, #0000 0) 50% / 14px 100%;
}

hgroup { display: flex; align-items: baseline; justify-content: space-between; gap: 1rem }
hgroup p { text-align: end; overflow-wrap: anywhere }
h2 { flex: none; font-size: 1.4rem }
p, small { margin: 0; color: var(--muted-foreground); font-size: 0.75rem }
small { display: block; font-weight: 400 }

dl { display: block; margin: 0.5rem 0 0 }
dl div { display: flex; align-items: baseline; justify-content: space-between; gap: 0.75rem }
dt { color: inherit; font-size: inherit }
dd { margin: 0; font-variant-numeric: tabular-nums }

.charges div { padding-block: 0.4rem; border-top: 1px dashed var(--border); line-height: 1.3 }
.charges dt { font-weight: 600 }
.charges dd { flex: none }

.totals { margin-top: 0.2rem; padding-top: 0.3rem; border-top: 4px double; font-size: 0.8rem }
.total { flex-wrap: wrap }
.total dt, .total dd { font: 700 1.8rem / 1.4 var(--font-heading) }
.total dt { font-size: 1.2rem }
.receipt .income { margin-top: 0.4rem }

.room {
  display: grid;
  gap: 0.4rem;
  margin-top: 1rem;
  padding: 0.75rem;
  border: 1.5px dashed var(--free);
  border-radius: var(--radius);
  background: color-mix(in srgb, var(--free) 7%, transparent);
}

.room.full { --free: var(--muted-foreground) }
h3 { margin: 0; color: var(--free); font-size: 1.1rem }
ul { margin: 0 0 0.3rem; padding: 0; columns: 2; column-gap: 0.5rem; list-style: none }
li { margin: 0; font-size: 0.78rem; break-inside: avoid; overflow-wrap: anywhere }
b { color: var(--free); font-size: 0.95rem }

/* With a line for fees, or lots beyond the built-in ones, the bill closes up to fit the sheet. */
@media print {
  .crowded .charges div { padding-block: 0.15rem }
  .crowded small { display: inline }
  .crowded li { font-size: 0.7rem; line-height: 1.2 }
  .crowded b { font-size: inherit }
}
