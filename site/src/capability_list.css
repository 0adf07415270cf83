.replaced-by { display: grid; text-align: end; overflow-wrap: anywhere }
