.month {
  display: grid;
  grid-template-columns: auto 1fr auto;
  align-items: center;
  gap: 1.1rem;
  color: inherit;
  text-decoration: none;
}
.month:hover { border-color: var(--primary) }
.month p { margin: .15rem 0 0 }

.leaf {
  display: grid;
  place-items: center;
  width: 3.75rem;
  height: 3.75rem;
  border-top: .4rem solid var(--gold);
  border-radius: .5rem;
  color: white;
  background: var(--navy);
  font-weight: 650;
  letter-spacing: .05em;
  text-transform: uppercase;
}

.how { padding: 1.5rem; border-radius: var(--radius); background: var(--weekend) }
.how ol { display: grid; gap: .75rem; margin: .75rem 0 0; padding-inline-start: 1.25rem }
.how li { color: var(--muted-foreground) }
.how b { color: var(--foreground) }
