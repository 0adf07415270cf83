.moved > span { display: flex; align-items: center; gap: 0.6rem }
.moved progress { width: 5rem }
