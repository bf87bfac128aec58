.reach { fill: #9db0ff; fill-opacity: 0.05; stroke: #9db0ff; stroke-opacity: 0.14 }
.fret { fill: none; stroke: var(--mist); stroke-opacity: 0.5; stroke-linecap: round; stroke-linejoin: round }
.fret.sharp { stroke-opacity: 0.35; stroke-dasharray: 1 5 }
.fret.nearest { stroke: var(--spirit); stroke-opacity: 1; stroke-width: 1.8 }
.fret.wanted { stroke: var(--lamp); stroke-opacity: 1; stroke-width: 3; stroke-dasharray: none }
.casing { fill: none; stroke: var(--night); stroke-opacity: 0.75; stroke-width: 5.5; stroke-linecap: round; stroke-linejoin: round }

/* A name has a dark outline, so that it can be read on the steel. */
.fret-name {
  fill: var(--mist);
  stroke: var(--night);
  stroke-width: 0.3em;
  stroke-linejoin: round;
  paint-order: stroke;
  text-anchor: middle;
  dominant-baseline: central;
}

.fret-name.nearest { fill: var(--spirit) }
.fret-name.amber { fill: var(--lamp) }

@media (width < 40rem) or (height < 30rem) {
  .fret { stroke-width: 2 }
  .fret.nearest, .fret.wanted { stroke-width: 4.5 }
  .casing { stroke-width: 9 }
}
