.caption { display: grid; flex: 1 1 17rem; align-content: start; gap: 0.25rem; padding-block: 0.5rem 0.9rem }
.caption > * { margin: 0 }
.caption p { font-size: 0.85rem }
.caption .row { --gap: 0.4rem; margin-top: 0.5rem }
.caption button:not(:hover) { background: var(--card) }
.caption .ahead { font-size: 0.72rem; font-weight: 700; letter-spacing: 0.07em; text-transform: uppercase; color: light-dark(#1d5673, #9fd2ec) }
