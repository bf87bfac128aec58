.takes { display: grid; grid-template-columns: minmax(0, 1fr); gap: 0.4rem; outline: none }
.hint { color: var(--mist); font-size: 0.85rem }

ol { margin: 0; padding: 0; list-style: none }
li { display: grid; grid-template-columns: minmax(0, 1fr); gap: 0.25rem; margin: 0 }
li + li { margin-top: 0.5rem; padding-top: 0.4rem; border-top: 1px solid var(--line) }

.title { display: flex; align-items: center; gap: 0.4rem }
.take-name { flex: 1; min-width: 0; overflow-wrap: anywhere }
.take-length { color: var(--mist); font-variant-numeric: tabular-nums }
