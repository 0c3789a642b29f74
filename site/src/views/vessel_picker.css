.picker { margin: 0; padding: 0; list-style: none }
.picker li { display: flex; align-items: center; gap: 0.5rem; min-height: 2.7rem; margin: 0; border-bottom: 1px solid var(--border) }
.picker label { flex: 1; padding-block: 0.5rem; font-weight: 400 }
.liters { width: 5.2rem }
.badge { justify-content: center; min-width: 4.6rem }
