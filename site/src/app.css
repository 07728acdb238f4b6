.app { max-width: 110rem; margin-inline: auto; padding: 0 1.5rem 3rem }

main {
  display: grid;
  grid-template: "picking workbench billing" / 19.5rem minmax(0, 1fr) 21rem;
  gap: 1.75rem;
  align-items: start;
}

.picking { grid-area: picking }
.workbench { grid-area: workbench; display: grid; grid-template-columns: minmax(0, 1fr); gap: 1rem }
.billing { grid-area: billing }

/* In a large window, the catalog and the bill stay in view beside a long magazine. Many kinds can
   make either taller than the window, and then it scrolls by itself. */
@media screen and (width >= 78rem) and (height >= 48rem) {
  .picking, .billing {
    position: sticky;
    top: 0.75rem;
    max-height: calc(100dvh - 1.5rem);
    overflow-y: auto;
    scrollbar-width: thin;
  }
}

@media (width < 78rem) {
  .app { padding-bottom: 5rem }
  main { grid-template: "picking workbench" auto "billing workbench" 1fr / 21rem minmax(0, 1fr) }
}

@media (width < 50rem) {
  .app { padding-inline: 1rem }
  main { grid-template: "picking" "billing" "workbench" / minmax(0, 1fr) }
}

@media print {
  .app { padding: 0 4px; print-color-adjust: exact }
  main { grid-template: "workbench" "billing" / minmax(0, 1fr); gap: 1.25rem }
  .billing { position: static }
}
