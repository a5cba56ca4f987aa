.wish { flex: 1; display: flex; align-items: start; gap: .75rem; min-width: 0; padding-block: .2rem }
.wish small { display: block }
.wish-title { display: flex; align-items: center; gap: .5rem; min-height: 1.75rem; margin: 0 }
.rank.won { color: var(--primary-foreground); background: var(--primary) }
.reason { margin-top: .15rem; color: light-dark(#8a4b08, #f0bd6c) }
