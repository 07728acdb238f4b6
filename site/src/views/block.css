/* The nearest container is the block's space on the page. The type is small enough for the whole
   name to fit that area, and for its longest word to fit the width, unless that's very long. */
.block {
  --size: min(20cqmax, (35cqw + 35cqh) / sqrt(var(--letters)), 135cqw / min(var(--longest), 13));
  display: grid;
  grid-template-columns: minmax(0, 1fr);
  align-content: center;
  gap: 3cqmin;
  height: 100%;
  padding: 3cqmin;
  overflow: hidden;
  border: solid var(--tone);
  border-width: var(--edges, 1px);
  background: var(--pattern, none), var(--tint);
  color: var(--ink);
  line-height: 1.05;
  text-align: center;
  white-space: normal;
  overflow-wrap: anywhere;
}

b { font: 700 var(--size) / 1.05 var(--font-heading) }
i { font-size: 11cqmin }
@container (width < 28px) or (height < 28px) { i { display: none } }

/* Each type has a pattern as well as a color: squares, rays or lines of text. */
[data-type=puzzle] { --pattern: repeating-conic-gradient(#fff7 0 25%, #0000 0 50%) 50% / 30cqmin 30cqmin }
[data-type=advert] { --pattern: repeating-conic-gradient(#ffd34d 0 10deg, #0000 0 20deg) }
[data-type=editorial] { --pattern: repeating-linear-gradient(#0000 0 6cqmin, #fffb 0 9cqmin) }
.block.answer { border-style: dashed; background: color-mix(in srgb, var(--tint) 40%, var(--paper)) }

.outline {
  display: grid;
  grid-template: repeat(var(--rows), minmax(0, 1fr)) / repeat(var(--columns), minmax(0, 1fr));
  width: min(100cqw, 100cqh * var(--ratio));
  aspect-ratio: var(--ratio);
  margin: auto;
  padding: 2cqmin;
  box-shadow: 0 1px 4px #0006;
}

.place { container-type: size }
