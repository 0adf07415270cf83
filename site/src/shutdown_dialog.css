/* The dialog opens at its buttons, so a long list would push its warning out of sight. */
.named { max-height: clamp(6rem, 100vh - 30rem, 50vh); overflow-y: auto }
