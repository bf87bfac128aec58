.readout { height: 7.5rem; font-variant-numeric: tabular-nums }
p { display: flex; align-items: baseline; gap: 0.75rem }
.note { color: var(--spirit); font: 400 4rem / 1.1 var(--font-heading) }
.note.dull, .cents, dt { color: var(--mist) }
dl { display: grid; grid-template-columns: repeat(4, 5.25rem); gap: 0; margin-top: 0.25rem }
dt { font-size: 0.75rem }
dd { margin: 0 }
.alive dd { color: var(--spirit) }

@media (width < 60rem) {
  .readout { height: 6.75rem }
  .note { font-size: 2.75rem }
  dl { grid-template-columns: repeat(4, minmax(0, 5.25rem)) }
}

@media (width >= 34rem) and (height < 30rem) {
  .readout { height: 4.5rem; font-size: 0.8rem; line-height: 1.25 }
  .note { font-size: 2.1rem }
  p, dl { margin: 0 }
  dl { grid-template-columns: minmax(4.4rem, 1fr) repeat(3, minmax(0, 1fr)); white-space: nowrap }
  dt { font-size: 0.7rem }
}
