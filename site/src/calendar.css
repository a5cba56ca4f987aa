.calendar { --week-height: 5.25rem; border: 1px solid var(--border); border-radius: var(--radius); overflow: hidden }
.calendar.compact { --week-height: 2.9rem }

.weekdays, .week { display: grid; grid-template-columns: repeat(7, minmax(0, 1fr)) }
.weekdays span, .date { padding: .15rem .45rem; color: var(--muted-foreground); font-size: .75rem }
.weekdays { background: var(--muted); font-weight: 600 }
.date.outside { opacity: .45 }

.week {
  grid-auto-flow: dense;
  align-content: start;
  min-height: var(--week-height);
  border-top: 1px solid var(--border);
  background:
    linear-gradient(to left, var(--border) 1px, transparent 0) 1px 0 / calc(100% / 7) 100%,
    linear-gradient(to right, transparent calc(500% / 7), var(--weekend) 0);
}

.bar {
  container-type: inline-size;
  margin: 1px;
  border-radius: .35rem;
  color: var(--primary-foreground);
  background: var(--primary);
  font-size: .75rem;
  line-height: calc(var(--week-height, 3.6rem) * .42);
  text-align: center;
  white-space: nowrap;
  overflow: hidden;
  print-color-adjust: exact;
}
.bar small { margin-inline-start: .3rem; color: inherit; font-size: inherit; opacity: .85 }
.bar-nearby { color: var(--muted-foreground); background: var(--border) }
.bar-uncovered { color: #3b2a00; background: var(--gold) }
.pickable { cursor: pointer }
.pickable:hover { filter: brightness(1.15) }
.began-earlier { margin-left: 0; border-top-left-radius: 0; border-bottom-left-radius: 0 }
.goes-on { margin-right: 0; border-top-right-radius: 0; border-bottom-right-radius: 0 }

@container (max-width: 11.5rem) {
  .bar small { display: none }
}
@container (max-width: 2.5rem) {
  .bar b { font-size: .6rem; font-weight: 500 }
}
