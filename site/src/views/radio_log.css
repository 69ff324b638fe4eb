.radio { display: grid; gap: 7px; align-content: start; max-height: 22rem; padding: 12px; overflow-y: auto }

@media (min-width: 1180px) and (min-height: 600px) {
  .radio { max-height: none }
}

.quiet { margin: 0; font-size: 0.88rem; color: var(--muted-foreground) }

ol { display: grid; gap: 6px; margin: 0; padding: 0; list-style: none; font-size: 0.85rem; line-height: 1.35 }
li { display: flex; gap: 8px; margin: 0 }
.at { color: var(--muted-foreground) }
b { color: var(--rider) }
.urgent .said { color: var(--bad) }
