/* Being sticky and not fixed, they let the last fields be scrolled clear, however many there are. */
.refusals {
  position: sticky;
  bottom: 0.5rem;
  z-index: 6;
  display: grid;
  gap: 0.4rem;
  max-width: 40rem;
  margin: 1rem auto 0;
}

.alert {
  display: flex;
  align-items: center;
  gap: 0.75rem;
  margin: 0;
  padding-block: 0.4rem;
  box-shadow: 0 2px 8px #0004;
}

p { flex: 1; margin: 0 }
