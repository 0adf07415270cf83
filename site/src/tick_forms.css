.ticks > .row { padding-block: 0.6rem; row-gap: 0.15rem }
.ticks > .row + .row { border-top: 1px solid var(--border) }
.ticks label { flex: 1 }
.ticks small { flex-basis: 100%; padding-inline-start: 1.5rem; overflow-wrap: anywhere }
