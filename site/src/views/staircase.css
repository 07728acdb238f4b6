figure { margin: 0 0 0.9rem }
.bars { display: flex; gap: 1.5%; height: 9.5rem; margin-bottom: 1.7rem; border-bottom: 1.5px solid }
.bar { position: relative; flex: 1; display: flex; flex-direction: column; justify-content: end }
.bar b { position: absolute; inset: calc(100% + 4px) 0 auto; font-size: 0.78rem; text-align: center }

.printing { background: light-dark(#2f3b4c, #b9c6d8) }
.binding { background: #d99a00 }
.postage { background: #3d97c4 }
.fees { background: #b82a6e }

.bar[data-verdict=too_thin] span { opacity: 0.35 }
.bar[data-verdict=chosen] b { border-radius: 1rem; background: var(--free); color: var(--desk) }

figcaption { margin: 0; font-size: 0.75rem; text-align: center }
i { display: inline-block; width: 0.65rem; height: 0.65rem; margin-inline: 0.9rem 0.3rem }

.verdict[data-verdict=too_thin] { color: var(--muted-foreground) }
.verdict[data-verdict=chosen] { color: var(--free); font-weight: 700 }
.verdict[data-verdict=beaten] { color: var(--primary-text) }
