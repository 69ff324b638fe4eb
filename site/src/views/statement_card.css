.receipt { display: grid; gap: 12px; padding: 14px 16px; border-top: 4px solid var(--rider) }
.safe { --rider: var(--danfo); grid-template-rows: auto 1fr auto; align-items: start }
.safe h3 { color: inherit }

h3 { margin: 0; font-size: 1.2rem; color: var(--rider) }

dl { display: grid; grid-template-columns: 1fr; gap: 3px; margin: 0 }
dl div { display: flex; justify-content: space-between; gap: 8px }
dt { color: var(--muted-foreground); font-size: inherit; font-weight: inherit }
dd { margin: 0 }

.total { padding-top: 4px; border-top: 1px dashed var(--muted-foreground); font-weight: 700 }
.total dt { color: inherit }

.counting { display: grid; gap: 12px; align-content: center; min-height: 104px; outline: none }

.stamp {
  justify-self: center;
  margin: 0;
  padding: 3px 10px;
  border: 2px solid;
  border-radius: 5px;
  font-weight: 800;
  color: var(--good);
  rotate: -2deg;
}

@media (prefers-reduced-motion: no-preference) {
  .stamp { animation: stamp 0.25s ease-in }
}

@keyframes stamp { from { scale: 1.6; opacity: 0 } }
