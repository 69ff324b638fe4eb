.float { display: grid; gap: 6px }

.line { display: flex; align-items: center; gap: 8px }
.held { min-width: 1.6rem; text-align: center }
.spare { margin-left: auto }

p { margin: 0 }
.outlook { font-weight: 700 }
.spare, .hint { font-size: 0.85rem; color: var(--muted-foreground) }
