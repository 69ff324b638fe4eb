.rider-panel {
  position: relative;
  display: flex;
  flex-direction: column;
  gap: 10px;
  min-width: 0;
  padding: 12px;
  overflow-y: auto;
  border-top: 4px solid var(--rider);
}

.rider-panel > :global(*) { flex: none }

header { display: flex; align-items: baseline; justify-content: space-between; gap: 8px }
h2 { margin: 0; font-size: 1.25rem; color: var(--rider) }
header p { margin: 0; color: var(--muted-foreground) }

.sheet { display: grid; grid-template-columns: minmax(0, 1fr); gap: 8px; margin: 0; padding: 0 }
header .previewing { font-weight: 700; color: var(--rider) }
