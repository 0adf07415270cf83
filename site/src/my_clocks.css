.my-clock {
  display: flex;
  flex-wrap: wrap;
  align-items: center;
  gap: 0.75rem;
  padding: 1rem 1.25rem;
  border: 1px solid color-mix(in oklab, var(--fill, var(--input)) 35%, transparent);
  border-radius: calc(var(--radius) * 1.5);
  background: color-mix(in oklab, var(--wash, var(--muted)) 55%, var(--card));
}
.words { flex: 1 1 14rem; min-width: 0; overflow-wrap: anywhere }
.words h2 { margin: 0; font-size: 1.15rem }
.words p { max-width: none; margin: 0.15rem 0 0; color: var(--muted-foreground) }
