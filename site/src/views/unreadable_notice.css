.unreadable { display: grid; grid-template-columns: minmax(0, 1fr); gap: 0.5rem; margin-bottom: 1rem }
.unreadable p { margin: 0 }
.unreadable ul { display: grid; gap: 0.5rem; margin: 0; padding: 0; list-style: none }
.unreadable li { display: flex; flex-wrap: wrap; align-items: center; gap: 0.35rem 0.5rem; margin: 0 }
.start { flex: 0 1 30rem; min-width: 0; overflow-wrap: anywhere }
