.ticks > .row { padding-block: 0.6rem }
.ticks > .row + .row { border-top: 1px solid var(--border) }
.ticks label { flex: 1 }
