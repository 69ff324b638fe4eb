.stops { gap: 3px }

.stop { flex: 1; display: flex; align-items: center; gap: 7px; min-width: 0 }

.order {
  flex: none;
  width: 21px;
  line-height: 21px;
  border-radius: 50%;
  text-align: center;
  font-size: 0.8rem;
  font-weight: 700;
  color: var(--panel);
  background: var(--rider);
}

.what { flex: 1; display: grid; min-width: 0; line-height: 1.3 }
.what b { font-size: 0.92rem }
.how, strong { font-size: 0.82rem }
.how { color: var(--muted-foreground) }
strong { color: var(--bad) }

.when { position: relative; display: grid; text-align: end; line-height: 1.25; white-space: nowrap }
.when small { font-size: 0.72rem; color: var(--muted-foreground) }
.late, .late small { color: var(--bad); font-weight: 700 }

.stops > :global(li) { padding: 4px 2px; gap: 0; background: var(--panel); border-color: var(--line) }
.stops > :global(li:has(.trouble)) { background: var(--bad-wash) }

.home { margin: 0; font-size: 0.85rem; color: var(--muted-foreground) }
.additions { display: flex; flex-wrap: wrap; gap: 6px }

.off-route { display: grid; gap: 4px; margin: 0; padding: 0; list-style: none; font-size: 0.85rem }
.off-route li { display: flex; align-items: center; gap: 6px; color: var(--caution) }
.off-route .delivered { color: var(--good) }
.who { flex: 1; color: var(--foreground) }
