header {
  display: flex;
  flex-wrap: wrap;
  align-items: center;
  gap: 0.5rem 0.9rem;
  margin-bottom: 1.25rem;
  padding-block: 0.9rem;
  border-bottom: 4px double var(--foreground);
}

hgroup { flex: 1 1 14rem }
h1 { font-size: 1.6rem; line-height: 1.1 }
p { margin: 0; color: var(--muted-foreground) }
.commands { --gap: 0.15rem }

.logo {
  display: grid;
  grid-template: 1.4rem 1.4rem / 1.4rem 1.4rem;
  gap: 1.5px;
  padding: 2px;
  background: var(--ink);
  color: var(--ink);
  font-weight: 700;
  rotate: -4deg;
}

.logo span { display: grid; place-content: center; background: var(--paper) }
.logo span:last-child { background: var(--red-ink); color: white }
