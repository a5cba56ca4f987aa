.timeline { border: 1px solid var(--border); border-radius: var(--radius); overflow-x: auto }

.line { display: grid; grid-template-columns: 9rem 1fr 4rem; min-width: 66rem; font-size: .875rem }
.line + .line { border-top: 1px solid var(--border) }
.line-name, .line-flying { padding: .45rem .6rem }
.line-flying { text-align: end; font-variant-numeric: tabular-nums }
.line-name {
  position: sticky;
  left: 0;
  z-index: 1;
  border-right: 1px solid var(--border);
  background: var(--background);
  overflow-wrap: anywhere;
}

.days {
  display: grid;
  grid-template-columns: repeat(var(--days), minmax(0, 1fr));
  grid-auto-flow: dense;
  align-content: center;
  padding-block: .2rem;
  background: linear-gradient(to left, var(--muted) 1px, transparent 0) 0 0 / calc(100% / var(--days)) 100%;
}

.dates { color: var(--muted-foreground); font-size: .75rem }
.dates .days { text-align: center }
.dates .weekend { color: var(--foreground); background: var(--muted); font-weight: 650 }

@media print {
  .line { min-width: 0 }
}
