.steps { margin: 0 -0.5rem; padding: 0; list-style: none }
.steps li { position: relative; display: flex; align-items: start; gap: 0.65rem; margin: 0; padding: 0.55rem 0.5rem; border-radius: var(--radius) }

/* A line joins each step's marker to the next. */
.steps li:not(:last-child)::before { content: ""; position: absolute; inset: 2.35rem auto -0.35rem 1.25rem; border-left: 2px solid var(--edge) }

.marker { display: grid; flex: none; place-items: center; width: 1.6rem; height: 1.6rem; border-radius: 50%; background: var(--well); font-size: 0.8rem; font-weight: 700 }
.wash .marker { background: light-dark(#d9ebf4, #22404f) }
.next .marker { background: var(--primary); color: var(--primary-foreground) }
.done .marker { background: var(--success-soft); color: var(--success) }
.done s { line-height: 1.6rem; color: var(--muted-foreground) }

.body { flex: 1; min-width: 0 }
.body h3 { font-size: 1.08rem; line-height: 1.6rem }
.body p { margin: 0.1rem 0 0; font-size: 0.84rem }
.body .row { margin-top: 0.5rem }
.previewed { background: var(--ahead) }
