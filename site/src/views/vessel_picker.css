.picker { margin: 0; padding: 0; list-style: none }

/* Where a row is too narrow for both, its button or its share goes under the words. */
.picker li { display: flex; flex-wrap: wrap; align-items: center; align-content: center; justify-content: end; gap: 0.3rem 0.5rem; min-height: 2.7rem; margin: 0; padding-block: 0.4rem; border-bottom: 1px solid var(--border) }
.picker label { flex: 1 1 14rem; min-width: 0; font-weight: 400 }
.picker button { max-width: 100%; height: auto; padding-block: 0.2rem; white-space: normal }
.share { display: flex; align-items: center; gap: 0.5rem }
.liters { width: 5.2rem }
.badge { justify-content: center; min-width: 4.6rem }
