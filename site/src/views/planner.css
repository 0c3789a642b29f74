.planner { --gap: 0.9rem; outline: none; overflow-wrap: anywhere }
.group { display: grid; gap: 0.45rem }
.group h3 { font: 600 0.72rem var(--font-sans); letter-spacing: 0.07em; text-transform: uppercase; color: var(--muted-foreground) }

.level, .amount { display: flex; align-items: center; justify-content: space-between; gap: 0.5rem }
.level select { width: auto }

.wine, .shortfall { padding: 0.6rem 0.7rem; border-radius: var(--radius); background: var(--paper) }
.wine label { font-weight: 400 }
.amount { margin-top: 0.2rem; font-size: 0.82rem; color: var(--muted-foreground) }
.amount .input { flex: none; width: 5rem }
.shortfall strong { color: var(--destructive) }
