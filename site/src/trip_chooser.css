.day-grid { display: grid; grid-template-columns: repeat(7, 1fr); gap: 2px; margin-top: .75rem; text-align: center }
.day-grid button { padding-inline: 0 }
.day-grid [aria-pressed=true] { color: var(--primary-foreground); background: var(--primary) }
