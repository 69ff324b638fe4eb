.chart { position: relative; display: flex; gap: 2px; margin: 0; font-size: 0.76rem; line-height: 16px }

.column { flex: 1; display: grid; gap: 1px; min-width: 0; max-width: 44px; text-align: center }
.key { flex: 0 0 36px; text-align: start }
.key [class*="note-"] { border-radius: 2px; text-align: center; font-weight: 700; color: white; background: var(--note) }

.plot { position: relative }
.bar, .excess { position: absolute; inset: auto 2px 0; border-radius: 3px 3px 0 0; transition: height 0.25s }
.bar { background: var(--rider) }
.excess { background: repeating-linear-gradient(135deg, var(--bad) 0 2px, transparent 2px 5px) }

.limit { position: absolute; z-index: 1; inset-inline: 0; border-top: 1.5px dashed var(--bad); pointer-events: none }
.limit span { position: absolute; bottom: 0; color: var(--bad) }

.step { color: var(--muted-foreground) }
.trouble .step { border-radius: 2px; font-weight: 700; color: var(--panel); background: var(--bad) }

.left { border-radius: 2px; background: color-mix(in srgb, var(--note) 20%, transparent) }
.left.none { color: var(--bad); font-weight: 700; background: none }
