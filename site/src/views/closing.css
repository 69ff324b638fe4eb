.closing {
  display: grid;
  grid-template-columns: minmax(0, 1fr);
  gap: 16px;
  width: min(100%, 1400px);
  margin-inline: auto;
  padding: 20px 16px;
}

h2 { margin: 0; font-size: 1.7rem; font-weight: 800; outline: none }

.receipts { display: grid; grid-template-columns: repeat(auto-fit, minmax(255px, 1fr)); gap: 12px }

.manifest { display: grid; grid-template-columns: minmax(0, 1fr); gap: 10px; padding: 16px }
h3 { margin: 0; font-size: 1.2rem }

.result { display: flex; flex-wrap: wrap; align-items: center; gap: 16px 32px; padding: 18px 20px }
.verdict { flex: 9 1 260px }
.takings { margin: 0; color: var(--muted-foreground) }

.goals { display: flex; flex-wrap: wrap; gap: 12px; margin: 0; padding: 0; list-style: none }
.goals li { flex: 1; display: grid; align-content: start; justify-items: center; gap: 2px; width: 9.5rem; margin: 0; text-align: center; line-height: 1.25 }
.goals :global(svg) { width: 40px; height: 40px; stroke-width: 1.3; color: var(--muted-foreground) }
.goals .met :global(svg) { fill: var(--danfo); color: light-dark(var(--ink), var(--danfo)) }
.goals b { font-size: 0.9rem }
small { color: var(--muted-foreground) }

.next { flex: 1 1 11rem; display: grid; gap: 6px }
