.frame { container-type: inline-size }

.page {
  display: grid;
  grid-template: repeat(var(--rows), minmax(0, 1fr)) / repeat(var(--columns), minmax(0, 1fr));
  padding: 3cqw;
  overflow: hidden;
  background: var(--spare-hatch) content-box, var(--paper);
  box-shadow: 0 1px 3px #0004, inset -5px 0 5px -5px #0005;
  color: var(--ink);
}

.page.right { box-shadow: 0 1px 3px #0004, inset 5px 0 5px -5px #0005 }

.tile {
  display: grid;
  grid-template: minmax(0, 1fr) / minmax(0, 1fr);
  place-items: stretch;
  gap: 2cqw;
  min-height: 0;
  padding: 1.5cqw;
  border-radius: 0;
  background: var(--paper);
  container-type: size;
  animation: land 0.35s ease-out;
}

.tile:has(.small-print) { grid-template-rows: minmax(0, 3fr) 1fr }
.tile.strip:has(.small-print) { grid-template: minmax(0, 1fr) / minmax(0, 2fr) 1fr }
.tile.lit { z-index: 1; outline: 2px solid var(--ink); outline-offset: -1px; background: #fff06a }

/* The halves of a spread run into the spine, and meet there. */
.left-half { --edges: 1px 0 1px 1px; margin-right: -3cqw; padding-right: 0 }
.right-half { --edges: 1px 1px 1px 0; margin-left: -3cqw; padding-left: 0 }

.small-print { background: repeating-linear-gradient(#0000 0 1px, #a9a398 0 2px, #0000 0 3.5px) }

.cover, .contents { grid-area: 1 / 1 / -1 / -1; display: grid; gap: 4cqw; text-align: center }
.cover b, .contents b { font: 700 17cqw / 0.95 var(--font-heading); overflow-wrap: anywhere }
.contents { grid-template-rows: auto 1fr; padding: 8cqw; background: var(--paper) }

.cover {
  --tone: #ffe9a3;
  grid-template-rows: auto minmax(0, 1fr) auto;
  margin: -3cqw;
  padding: 9cqw 7cqw;
  background: var(--red-ink);
  color: white;
  font-size: 11cqw;
  line-height: 1;
}

.cover.back { grid-template-rows: auto; place-content: center }
.cover.back b { color: var(--tone); font-size: 60cqw }

@keyframes land { from { opacity: 0; scale: 1.5 } }
@media (prefers-reduced-motion) { .tile { animation: none } }
