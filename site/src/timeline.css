.timeline { display: block; width: 100%; min-width: min(28rem, 32vw); height: 36px; overflow: visible }

.bar { fill: var(--fill); stroke: var(--fill) }
.bar.held, .bar.done { fill-opacity: 0.2 }
.bar.owed { fill: none; stroke: var(--input); stroke-dasharray: 3 3 }
.today { stroke: var(--foreground); stroke-width: 1.5 }

.legend { max-width: none; color: var(--muted-foreground); font-size: 0.8rem; text-align: end }
.legend > span { display: inline-flex; align-items: center; gap: 0.4rem; margin-inline-start: 1.1rem }
