.replaced-by { display: grid; text-align: end; overflow-wrap: anywhere }
.replaced-by .address { max-width: 22rem }

@media (max-width: 40rem) {
  .replaced-by { text-align: start }

  /* The menu goes in the row's corner, so that it's never left on a line of its own. */
  .entry { position: relative }
  .entry > :nth-child(2) { padding-inline-end: 2.25rem }
  .more { position: absolute; top: 0.4rem; inset-inline-end: 0 }
}
