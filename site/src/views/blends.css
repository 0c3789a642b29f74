.blends { display: grid; grid-template-columns: repeat(auto-fit, minmax(min(24rem, 100%), 1fr)); align-items: start; gap: 1rem }

.blend { display: flex; flex-wrap: wrap; align-items: center; justify-content: space-between; gap: 0.5rem 1rem; padding: 0.9rem; border-radius: var(--radius); background: var(--paper) }
.recipe { font: 1.1rem var(--font-heading) }
.drop { display: inline-block; width: 0.7em; height: 0.7em; margin-inline: 0.15em 0.35em; border-radius: 0 50% 50%; rotate: 45deg }
