.app { display: flex; flex-direction: column; min-height: 100dvh }

.console { display: grid; gap: 12px; padding: 12px }

.middle { display: grid; gap: 12px; min-width: 0 }

@media (min-width: 1180px) and (min-height: 600px) {
  .app:has(.console) { height: 100dvh }

  .console { flex: 1; min-height: 0; grid-template: minmax(0, 1fr) / minmax(0, 1fr) 350px }

  .middle { grid-template-rows: minmax(0, 1fr) auto }
}
