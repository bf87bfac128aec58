/* Each link is outlined in its own color, which hides the seams between them. */
.steel { fill: currentColor; stroke: currentColor; stroke-linejoin: round }
.teeth { fill: #aab4c8 }
.edge { fill: none; stroke: var(--moon); stroke-width: 2.5; stroke-linecap: round }

.handle { filter: drop-shadow(3px -14px 0 #4a2814) }
.wood { fill: #a4622f; stroke: #cf8f52; stroke-width: 2 }
.brass { fill: var(--lamp); stroke: #6d4419; stroke-width: 2 }

.spot polyline { stroke: var(--spirit); stroke-width: 2.5 }
.spot .mark { fill: var(--spirit); stroke: var(--night); stroke-width: 2 }
.spot text { fill: var(--spirit); font-family: var(--font-heading); font-style: italic; text-anchor: end }

.lever polyline { fill: none; stroke: #b9763d; stroke-width: 7; stroke-linecap: round; stroke-linejoin: round }
.lever .knob { fill: var(--lamp) }
.lever .ring { fill: var(--lamp); fill-opacity: 0.3; stroke: var(--lamp); stroke-width: 2.5 }
.lever.held .ring { fill-opacity: 0.05 }
