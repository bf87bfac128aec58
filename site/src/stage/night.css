.night { position: absolute; z-index: -1; inset: 0; width: 100%; height: 100% }
circle { fill: var(--moon) }
.far { fill: #161f42 }
.near { fill: #0e142e }
