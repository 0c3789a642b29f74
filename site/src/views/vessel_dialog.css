.portrait { display: grid; grid-template-columns: 84px 1fr; align-items: center; gap: 1.25rem; padding: 1rem; border-radius: var(--radius); background: var(--well) }
.portrait button { width: fit-content }
