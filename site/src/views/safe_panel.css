.safe { display: grid; grid-template-columns: minmax(0, 1fr) 160px; align-items: center; gap: 10px; padding: 6px 10px 8px }

.about { display: grid; gap: 3px }
h2 { display: flex; align-items: center; gap: 6px; margin: 0; font-size: 1rem; font-weight: 700; white-space: nowrap }
p { margin: 0; font-size: 0.85rem; line-height: 1.25; color: var(--muted-foreground) }
b { color: var(--rider) }
