.app { display: flex; flex-direction: column; min-height: 100dvh }

.console { display: grid; grid-template-columns: minmax(0, 1fr); gap: 12px; padding: 12px }

.middle, .side { display: grid; grid-template-columns: minmax(0, 1fr); gap: 10px; align-content: start }

/* Below a desktop's width, the map comes first and the page scrolls. */
.middle { order: -1 }

@media (min-width: 760px) {
  .console { grid-template-columns: repeat(2, minmax(0, 1fr)) }
  .middle { grid-column: 1 / -1 }
}

@media (min-width: 1180px) and (min-height: 600px) {
  .app:has(.console) { height: 100dvh }

  .console { flex: 1; min-height: 0; grid-template: minmax(0, 1fr) / 305px minmax(0, 1fr) 345px }

  .middle { order: 0; grid-column: auto; grid-template-rows: minmax(0, 1fr) auto }
  .side { grid-template-rows: minmax(0, auto) minmax(90px, 1fr) }
}
