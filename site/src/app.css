.app { display: flex; flex-direction: column; min-height: 100dvh }

.console { display: grid; grid-template-columns: minmax(0, 1fr); gap: 12px; padding: 12px }

.middle, .side { display: grid; grid-template-columns: minmax(0, 1fr); gap: 10px; align-content: start }

/* Below a desktop's width, the map comes first and the page scrolls. */
.middle { order: -1; container-type: inline-size }

@media (max-width: 759px) {
  .side { display: contents }
  .side > :global(:last-child) { order: 1 }
}

/* The clock's controls are fixed along the bottom of a phone's screen. */
@media (max-width: 700px) {
  .app { padding-bottom: 60px; --toasts-inset: auto 1rem 4.5rem auto }
}

@media (min-width: 760px) {
  .console { grid-template-columns: repeat(2, minmax(0, 1fr)) }
  .middle { grid-column: 1 / -1 }
}

@media (min-width: 1180px) and (min-height: 600px) {
  .app:has(.console) { height: 100dvh }

  .console { flex: 1; min-height: 0; grid-template: minmax(0, 1fr) / clamp(265px, 21.5vw, 360px) minmax(0, 1fr) clamp(345px, 24vw, 400px) }

  .middle { order: 0; grid-column: auto; grid-template-rows: minmax(0, 1fr) auto auto }
  .side { grid-template-rows: minmax(0, auto) minmax(90px, 1fr) }
}
