@import "stet/look";

/* A uniform's navy and gold. Styles for one file's views are in the .css file beside it. */
@palette { color: #1d4f91 }

:root {
  --navy: #0f2342;
  --weekend: color-mix(in srgb, var(--muted) 60%, transparent);
  --gold: #f2c14e;
}

.shell > header, .shell > header > nav { background: var(--navy) }
.shell > header nav [aria-current] { color: white; background: rgb(255 255 255 / 12%) }
.shell > header nav [aria-current] svg, .brand svg { color: var(--gold) }

@media print {
  .shell > header { display: none }
}

h1 .badge, h2 .badge { letter-spacing: normal }
main > .alert { max-width: none }
dialog:not(.confirm, .sign-in-again) { width: 34rem }
dialog [role=combobox] { width: 100% }
.stats { margin-bottom: 2rem }
.stats .figure { font-size: clamp(1.1rem, 2vw, 1.5rem) }

.person { display: inline-flex; align-items: center; gap: .6rem; color: inherit; text-decoration: none }
.pair { display: grid; grid-template-columns: repeat(auto-fit, minmax(12rem, 1fr)); gap: 1rem }
.short-form { max-width: 28rem }
.signed-out { visibility: hidden }
.seniority { max-width: 36rem }

.rank {
  flex: none;
  display: inline-grid;
  place-items: center;
  min-width: 1.75rem;
  height: 1.75rem;
  border-radius: .4rem;
  background: var(--muted);
  font-size: .85rem;
  font-weight: 650;
  font-variant-numeric: tabular-nums;
}

.two-panes { display: grid; grid-template-columns: minmax(0, 1fr); align-items: start; gap: 2rem }
@media (min-width: 76rem) {
  .two-panes { grid-template-columns: minmax(0, 1fr) 24rem }
}
