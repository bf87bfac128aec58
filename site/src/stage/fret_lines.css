.reach { fill: #9db0ff; fill-opacity: 0.05; stroke: #9db0ff; stroke-opacity: 0.14 }
.fret { fill: none; stroke: var(--mist); stroke-opacity: 0.5; stroke-linecap: round; stroke-linejoin: round }
.fret.sharp { stroke-opacity: 0.35; stroke-dasharray: 1 5 }
.fret.nearest { stroke: var(--spirit); stroke-opacity: 1; stroke-width: 1.8 }
.fret.wanted { stroke: var(--lamp); stroke-opacity: 1; stroke-width: 3; stroke-dasharray: none }
.fret-name { fill: var(--mist); font-size: 14px; text-anchor: middle; dominant-baseline: central }
.fret-name.nearest { fill: var(--spirit) }

@media (width < 40rem) or (height < 30rem) {
  .fret { stroke-width: 2 }
  .fret.nearest, .fret.wanted { stroke-width: 4.5 }
  .fret-name { font-size: 19px }
}
