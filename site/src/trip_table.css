.trip-name { min-width: 10.5rem; line-height: 1.3 }
.trip-name small { display: block; color: var(--muted-foreground); font-size: .75rem }

.strip { display: flex; gap: 1px }
.strip i { width: 6px; height: 1rem; border-radius: 1px; background: var(--muted) }
.strip .weekend { background: var(--border) }
.strip .away { background: var(--primary) }

.search { flex: 1 1 12rem }
