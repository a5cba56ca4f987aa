@media (width < 76rem) {
  .put-away { display: none }
}

/* The ranking stays in view beside the trips, so that a pilot sees what each one does to it. */
@media screen and (min-width: 76rem) {
  .pane-tabs { display: none }
  .ranking { position: sticky; top: 4rem; max-height: calc(100dvh - 5rem); overflow-y: auto }
}
