.cards { display: grid; grid-template-columns: repeat(4, minmax(0, 1fr)); gap: 8px }

@media (max-width: 700px) {
  .cards { grid-template-columns: repeat(2, minmax(0, 1fr)) }
}

.rider-card { display: grid; grid-template-columns: minmax(0, 1fr); gap: 4px; padding: 9px 9px 10px; text-align: start }
.rider-card:hover { border-color: var(--rider) }
.rider-card[aria-pressed="true"] { border-color: var(--rider); box-shadow: 0 0 0 1.5px var(--rider) }
.rider-card.stopped { background: var(--bad-wash) }

.heading { display: flex; justify-content: space-between; gap: 6px }
.rider-name { color: var(--rider) }

.meter { height: 5px; border-radius: 3px; overflow: hidden; background: var(--line) }
.meter span { display: block; height: 100%; background: var(--rider); transition: width 0.3s }
.meter.nearly-full span { background: var(--bad) }

.doing {
  font-size: 0.82rem;
  color: var(--muted-foreground);
  white-space: nowrap;
  overflow: hidden;
  text-overflow: ellipsis;
}

.stopped .doing { color: var(--bad); font-weight: 700 }

.stacks { display: grid; grid-template-columns: repeat(5, minmax(0, 1fr)); gap: 3px; align-items: end; height: 58px }
.pile { position: relative; display: flex; flex-direction: column; text-align: center }
.count { font-size: 0.8rem; font-weight: 700; line-height: 15px }

.edge { height: 2px; margin-bottom: 1px; border-radius: 1px; background: var(--note); opacity: 0.7 }
.edge:nth-child(odd) { translate: 1px 0 }

.face {
  font-size: 10px;
  font-weight: 700;
  line-height: 18px;
  border-radius: 2px;
  color: white;
  background: var(--note);
  outline: 1px solid #ffffff55;
  outline-offset: -2px;
}

.none .count { color: var(--bad) }
.none .face { color: var(--muted-foreground); background: none; outline: 1px dashed; outline-offset: -1px }

@container (max-width: 640px) {
  .rider-card { padding-inline: 6px }
  .stacks { gap: 2px }
  .face { font-size: 9px }
}
