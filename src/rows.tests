expect Name.of("Équipe données") is not none
expect Name.of(each(" ", "Two\nlines", "x".repeat(61))) is none
