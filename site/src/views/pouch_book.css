.book { font-size: 0.88rem }
.book :global(td), .book :global(th) { padding-inline: 4px }

.entry { display: grid; white-space: normal; line-height: 1.3 }
.entry b { font-weight: 600 }
small { color: var(--muted-foreground) }
