.replaced-by { display: grid; text-align: end; overflow-wrap: anywhere }

@media (max-width: 40rem) {
  .replaced-by { text-align: start }
}
