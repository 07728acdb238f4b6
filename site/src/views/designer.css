.designer { width: 24rem; max-width: calc(100vw - 1.5rem) }
h2, p { margin: 0; overflow-wrap: anywhere }
h2 { margin-bottom: 0.75rem; font-size: 1.5rem }
