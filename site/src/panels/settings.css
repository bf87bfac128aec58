.settings { display: grid; grid-template-columns: auto 1fr 3.25rem; align-items: center; gap: 0.4rem 0.5rem }
h2, .row { grid-column: 1 / -1 }
span { color: var(--mist); font-variant-numeric: tabular-nums; text-align: end }
