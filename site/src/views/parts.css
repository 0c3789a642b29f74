.modal { width: min(40rem, 100vw - 1rem); max-width: none; overflow-wrap: anywhere }
.top { display: flex; align-items: center; justify-content: space-between; gap: 1rem }
.top h2 { font-size: 1.45rem }
