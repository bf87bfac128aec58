.stroke { opacity: 0.6; transition: opacity 0.15s; animation: stroke 1.7s -0.85s ease-in-out infinite alternate paused }
.drawn .stroke { opacity: 1; animation-play-state: running }
.hair { stroke: #fff6e0; stroke-width: 2.5 }
.stick { fill: none; stroke: #d0703f; stroke-width: 4.5; stroke-linecap: round; stroke-linejoin: round }
.frog { fill: #2a1a16; stroke: #e8d9bd; stroke-width: 1.5 }
.contact { fill: none; stroke: #fff6e0; stroke-width: 2 }

@keyframes stroke {
  from { transform: translateY(-85px) }
  to { transform: translateY(85px) }
}

@media (prefers-reduced-motion: reduce) {
  .stroke { animation: none }
}
