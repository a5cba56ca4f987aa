.welcome { display: grid; grid-template-columns: 1fr 1fr; align-items: center; min-height: 100dvh }
.welcome > section {
  align-self: stretch;
  display: grid;
  align-content: center;
  gap: 1.25rem;
  padding: clamp(1.5rem, 6vw, 5rem);
  color: #c9d6ea;
  background: linear-gradient(160deg, var(--navy) 40%, #1d4f91);
}
.welcome h2 { margin: 0; color: white; font-size: clamp(1.4rem, 3vw, 2.4rem); line-height: 1.15 }
.welcome .brand { display: flex; align-items: center; gap: .6rem; color: white; font-weight: 600 }

.sign-in { width: min(24rem, 100% - 2rem); margin-inline: auto }
.sign-in-again { width: 28rem; border: 0; background: none; box-shadow: none }
.sign-in-again[open] { display: grid; gap: 1rem }
.sign-in-again > .row { order: -1 }
.sign-in-again::backdrop { background: var(--background) }

@media (max-width: 48rem) {
  .welcome { grid-template-columns: 1fr; align-content: start; gap: 1.5rem }
}
