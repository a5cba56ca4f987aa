.wish { flex: 1; display: flex; align-items: start; gap: .75rem; min-width: 0; padding-block: .2rem }

/* The look's `list` would cut each of these to one line, and a pilot has to read a reason whole. */
.wish small { display: block; white-space: normal; overflow: visible }

.wish-title { display: flex; flex-wrap: wrap; align-items: center; gap: 0 .5rem; min-height: 1.75rem; margin: 0 }
.rank.won { color: var(--primary-foreground); background: var(--primary) }
.reason { margin-top: .15rem; color: light-dark(#8a4b08, #f0bd6c) }
