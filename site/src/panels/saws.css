.saws { display: grid; grid-template-columns: 1fr 1fr; gap: 0.4rem }
h2, svg { grid-column: 1 / -1 }

button {
  display: grid;
  grid-template-columns: 1fr auto;
  align-items: baseline;
  gap: 0.15rem 0;
  height: auto;
  padding: 0.4rem 0.55rem;
  text-align: start;
}

svg { width: auto; height: 2.1rem }
polygon { fill: #8794b3 }
rect { fill: #a4622f }
[aria-pressed="true"] polygon { fill: var(--moon) }
small { color: var(--mist); font-size: 0.72rem }
