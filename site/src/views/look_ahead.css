.look-ahead { display: grid; gap: 7px; align-content: start; padding: 12px; overflow-y: auto; outline: none }

h2 { order: -2 }

.clear, .cut-short { display: flex; align-items: center; gap: 4px; margin: 0; padding: 5px 9px; color: var(--muted-foreground) }
.clear :global(svg) { margin-right: 5px; color: var(--good) }
.cut-short :global(svg) { flex: none; margin-right: 5px; color: var(--caution) }
.clear b, .cut-short b, .whose b { color: var(--rider) }

.alarm { --tone: var(--caution); border-radius: 9px; background: var(--caution-wash) }
.alarm.stopped { order: -1; --tone: var(--bad); background: var(--bad-wash); box-shadow: inset 0 0 0 1.5px var(--bad) }

.summary { display: flex; align-items: center; gap: 9px; width: 100%; padding: 7px 9px; text-align: start }
.summary > :global(svg) { flex: none; color: var(--tone) }
.lines { flex: 1; display: grid; line-height: 1.3 }
.whose { font-size: 0.85rem }
.open { float: right; font-size: 0.8rem; white-space: nowrap; text-decoration: underline; color: var(--tone) }

.fixes { display: grid; gap: 6px; padding: 0 8px 8px }
.why { margin: 0 2px 2px; font-size: 0.88rem; line-height: 1.4 }
.no-fix { font-style: italic }

/* A skip stays under its rider, who comes first if they're stopped. */
.skip { display: grid; margin-top: -3px; padding: 0 8px 3px }
.skip.stopped { order: -1 }

.fix {
  display: grid;
  grid-template-columns: auto minmax(0, 1fr);
  gap: 3px 8px;
  align-items: center;
  padding: 8px 9px;
  text-align: start;
  line-height: 1.3;
  border: 1px solid var(--line);
  border-radius: 8px;
  background: var(--panel);
  box-shadow: 0 1px 2px #0002;
}

.fix:hover { border-color: var(--rider); box-shadow: 0 0 0 1px var(--rider) }
.fix > :global(svg) { color: var(--rider) }
.detail, .effects { grid-column: 2 }
.detail { font-size: 0.82rem; color: var(--muted-foreground) }
.effects { display: flex; flex-wrap: wrap; gap: 4px }
