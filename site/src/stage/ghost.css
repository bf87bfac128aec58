.sway { animation: sway 2.4s ease-in-out infinite alternate }
.face path { fill: none; stroke: #14303a; stroke-width: 3; stroke-linecap: round; stroke-linejoin: round }
.face ellipse { fill: #14303a }

.clank {
  opacity: 0;
  fill: var(--mist);
  font: italic 700 44px var(--font-heading);
  text-anchor: middle;
  animation: drop 0.7s ease-in;
}

@keyframes sway {
  from { transform: skewX(-3deg) scaleY(0.98) }
  to { transform: skewX(4deg) scaleY(1.02) }
}

@keyframes drop {
  from { opacity: 1 }
  to { transform: translateY(18px) }
}

@media (prefers-reduced-motion: reduce) {
  .sway { animation: none }
}
