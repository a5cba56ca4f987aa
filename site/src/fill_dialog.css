/* Three columns have to fit on a phone. */
.fill td.wrap { min-width: 0; overflow-wrap: anywhere }

/* A proposal can be long, so its buttons stay in view. */
.fill form > footer {
  position: sticky;
  bottom: 0;
  z-index: 2;
  background: var(--background);
  margin-bottom: .5rem;
  box-shadow: 0 1.5rem var(--background);
}
