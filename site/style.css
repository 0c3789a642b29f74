@import "stet/look";

@palette { color: #8a2744; gray: warm }

:root {
  --font-heading: "Iowan Old Style", "Palatino Linotype", Palatino, Georgia, serif;
  --radius: 0.6rem;
  --paper: light-dark(#f8f2e8, #191413);
  --well: light-dark(#efe5d5, #241d1a);
  --edge: light-dark(#e0d2bc, #3a302b);
  --ahead: light-dark(#dcebf2, #1e3039);
  --secondary: light-dark(#f3eadb, #372e29);
}

html, body { background: var(--paper) }
:root:has(:modal) { overflow: hidden }
h1, h2, h3 { font-family: var(--font-heading) }
h2 { font-size: 1.35rem }

.panel {
  --background: var(--card);
  padding: 1.1rem;
  border: 1px solid var(--edge);
  border-radius: 0.9rem;
  background: var(--card);
}

/* A row of fields, which wraps on a phone. */
.fields { display: flex; flex-wrap: wrap; align-items: end; gap: 0.75rem }
.fields > label { flex: 1 1 7rem; min-width: 0 }
