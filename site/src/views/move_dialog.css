.source { display: grid; gap: 0.6rem; padding: 0.8rem; border-radius: var(--radius); background: var(--well) }
.source > label { font-weight: 400 }
h3 { font-size: 1.15rem }
