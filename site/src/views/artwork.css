svg { display: block; width: 100%; height: 100%; min-width: 0; min-height: 0 }

.crossword rect { fill: var(--tone) }
.crossword path { fill: var(--paper); stroke: var(--tone); stroke-width: 0.07 }
.letters { fill: var(--ink); font-size: 0.7px; font-weight: 700; text-anchor: middle }
.clue-number { fill: var(--ink); font-size: 0.27px }
text { text-rendering: geometricPrecision }

.maze path { fill: none; stroke-linecap: round; stroke-linejoin: round }
.walls { stroke: var(--tone); stroke-width: 0.2 }
.walls:has(+ .route) { opacity: 0.55 }
.route { stroke: var(--ink); stroke-width: 0.36 }

/* An advertisement's type is sized by the nearest container, which is its space on the page. */
.advert {
  display: grid;
  place-content: center;
  gap: 3cqmin;
  height: 100%;
  padding: 6cqmin;
  color: var(--ink);
  line-height: 1;
  text-align: center;
  white-space: normal;
}

.advert b { font: 700 20cqmin / 0.95 var(--font-heading) }
.advert i { font-size: 9cqmin }
.look-0 { background: repeating-conic-gradient(#ffd34d 0 10deg, var(--tint) 0 20deg) }
.look-1 { border: 5cqmin double var(--tone); background: var(--tint) }
.look-2 { background: radial-gradient(circle, #fff4cc 42cqmin, #ffd34d 43cqmin) }
