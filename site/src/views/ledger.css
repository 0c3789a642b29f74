.bar { display: flex; height: 1.4rem; overflow: hidden; border-radius: 0.4rem; background: var(--well) }

.parts { display: grid; grid-template-columns: repeat(auto-fit, minmax(8rem, 1fr)); gap: 1rem }
.parts div { padding-inline-start: 0.7rem; border-inline-start: 4px solid }
.parts dt { font-size: 0.82rem; color: var(--muted-foreground) }
.parts dd { margin: 0; font: 700 1.6rem var(--font-heading) }
