.page { max-width: 96rem; margin-inline: auto; padding: 1rem clamp(0.75rem, 2vw, 1.75rem) 3rem }

.masthead { display: flex; flex-wrap: wrap; align-items: center; gap: 0.5rem 2.5rem; margin-bottom: 1rem }
.masthead h1 { font-size: 1.9rem; line-height: 1.1; color: var(--primary-text) }
.masthead h1 span { font-size: 1.05rem; font-weight: 400; color: var(--muted-foreground) }
.masthead p { margin: 0; font-size: 0.8rem }
@media (width < 44rem) { .screens { order: 1; width: 100% } }
main > :global([role="tabpanel"]) { margin: 0; padding: 0 }
.tools { display: flex; margin-inline-start: auto }

.workspace { display: grid; grid-template-columns: minmax(0, 1fr); gap: 1rem; align-items: start }

@media (width >= 72rem) {
  .workspace { grid-template: auto 1fr / minmax(0, 1fr) 22rem }
  .workspace > :global(aside) { grid-area: 1 / 2 / span 2 }
}
