.app { display: flex; flex-direction: column; min-height: 100dvh }

.console { display: grid; grid-template-columns: minmax(0, 1fr); gap: 12px; padding: 12px }

.middle, .side { display: grid; grid-template-columns: minmax(0, 1fr); gap: 10px; align-content: start }

/* Below a desktop's width, the map comes first and the page scrolls. */
.middle { order: -1; container-type: inline-size }

/* On a phone, the look-ahead comes straight after the map, so that it starts on the first screen. */
@media (max-width: 759px) {
  .console { container-type: inline-size }
  .middle, .side { display: contents }
  .middle > :global(:first-child) { order: -2 }
  .side > :global(:first-child) { order: -1 }
  .side > :global(:last-child) { order: 1 }
}

/* On its side, a phone has no room for both, so the look-ahead comes before the map. */
@media (max-height: 520px) {
  .middle { order: 1 }
  .side > :global(:first-child) { order: -3 }
}

/* The clock's controls are fixed along the bottom of a phone's screen. */
@media (max-width: 700px) {
  .app { padding-bottom: 60px }
  .app :global(.toasts) { --toasts-inset: auto 1rem 5.5rem auto }
}

@media (min-width: 760px) {
  .console { grid-template-columns: repeat(2, minmax(0, 1fr)) }
  .middle { grid-column: 1 / -1 }
}

@media (min-width: 1180px) and (min-height: 600px) {
  .app:has(.console) { height: 100dvh }

  .console { flex: 1; min-height: 0; grid-template: minmax(0, 1fr) / clamp(265px, 21.5vw, 360px) minmax(0, 1fr) clamp(345px, 24vw, 400px) }

  .middle { order: 0; grid-column: auto; grid-template-rows: minmax(0, 1fr) auto auto }
  .side { grid-template-rows: minmax(0, auto) minmax(90px, 1fr) }
}
