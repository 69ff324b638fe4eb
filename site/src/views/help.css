h2 { outline: none }

ul { display: grid; gap: 8px; padding: 0; list-style: none }
li { display: flex; gap: 10px; margin: 0 }
li > :global(svg) { flex: none; margin-top: 2px }
