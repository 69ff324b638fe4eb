/* The two lines along the bottom are a danfo's stripes. */
.top-bar {
  display: flex;
  flex-wrap: wrap;
  align-items: center;
  gap: 8px 28px;
  padding: 8px 16px 17px;
  color: var(--ink);
  background:
    linear-gradient(var(--ink) 3px, transparent 3px 6px, var(--ink) 6px) bottom / 100% 9px no-repeat,
    var(--danfo);
  --ring: var(--ink);
}

hgroup { display: block }
h1 { margin: 0; font-size: 1.45rem; font-weight: 900; font-style: italic; line-height: 1.1 }
hgroup p { margin: 0; color: inherit; font-size: 0.8rem }

.clock { display: flex; align-items: center; gap: 10px }
time { font-size: 1.7rem; font-weight: 800; line-height: 1 }

button, .more { color: var(--ink); background: transparent; border: 1px solid #1d1a1455; box-shadow: none }
button:hover, .more:hover { background: #1d1a1418 }
button.play, button[aria-pressed="true"] { color: var(--danfo); background: var(--ink) }
.play { min-width: 10.5rem; font-weight: 700 }

.speeds { display: flex; gap: 3px }
.speeds button { padding-inline: 9px }

.totals { display: flex; gap: 24px; margin: 0 0 0 auto }
.totals div { display: block }
dt { color: inherit; font-size: 0.75rem }
dd { margin: 0; font-size: 1.05rem; font-weight: 800; line-height: 1.2 }

.tools { display: flex; gap: 4px }

@media (max-width: 1100px) {
  .top-bar { column-gap: 16px }
  .totals { gap: 16px }
  .tool-name { display: none }
}

@media (max-width: 700px) {
  .top-bar { padding-inline: 12px }
  .tools { margin-left: auto }
  .clock { position: fixed; z-index: 5; inset: auto 0 0; padding: 9px 12px; background: var(--danfo); border-top: 3px solid var(--ink) }
  .clock:not(:has(.play)) { display: none }
  .play { flex: 1; min-width: 0; padding: 0 6px; line-height: 1.1; white-space: normal }
  .totals { order: 2; width: 100%; justify-content: space-between }
}

@media (max-width: 389px) {
  .clock { gap: 6px; padding-inline: 8px }
}

/* Here the whole label would take three lines. */
@media (max-width: 349px) {
  .if-room { display: none }
}
