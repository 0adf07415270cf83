/* The dialog opens at its buttons, so a long list would push its warning out of sight. */
.named { max-height: 50vh; overflow-y: auto }
