.board { display: grid; grid-template-columns: repeat(4, minmax(0, 1fr)); gap: 0.7rem }
@media (width < 56rem) { .board { grid-template-columns: repeat(2, minmax(0, 1fr)) } }
@media (width < 32rem) { .board { grid-template-columns: minmax(0, 1fr) } }

.column { display: flex; flex-direction: column; gap: 0.5rem; padding: 0.55rem; border-radius: 0.9rem; background: var(--well) }
.column > header { padding: 0.2rem 0.4rem 0 }
.column h2 { font-size: 1.15rem }
header { display: flex; align-items: baseline; justify-content: space-between; gap: 0.5rem; margin: 0 }
.total, .hint { font-size: 0.8rem; color: var(--muted-foreground) }
.hint { padding-inline: 0.4rem }
.cards { flex: 1; min-height: 2rem }

.wine-card { display: grid; flex: 1; gap: 0.45rem; min-width: 0; padding-block: 0.35rem; overflow-wrap: anywhere }
.wine-card footer { display: flex; flex-wrap: wrap; justify-content: space-between; margin: 0.15rem 0 0 -0.6rem }
.wine-card h3 { font-size: 1.1rem }
.liters { font-size: 0.85rem; font-weight: 600; white-space: nowrap }

.line { display: grid; grid-template-columns: 1fr auto; gap: 0.15rem; margin: 0; font-size: 0.78rem; color: var(--muted-foreground) }
.low { font-weight: 700; color: var(--destructive) }
.gauge { grid-column: 1 / -1; height: 6px; overflow: hidden; border-radius: 3px; background: var(--edge) }
.gauge i { display: block; height: 100%; background: var(--wine) }
