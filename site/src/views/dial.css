svg { flex: none; aspect-ratio: 1; user-select: none; }
polyline { fill: none; stroke: currentColor; stroke-linejoin: round; }
.rim { fill: none; stroke: currentColor; opacity: 0.25; }

.figure polyline { stroke-width: 2.2; }
.start { fill: currentColor; }

.dial { height: 100%; }
.dial .rim { fill: #000; stroke: none; opacity: 0.2; }
.ahead { stroke-width: 0.5; opacity: 0.3; }
.trail { stroke: color-mix(in oklab, var(--hand) 55%, white); stroke-width: 1.3; }

.pip circle { fill: var(--hand, var(--felt)); stroke: var(--ivory); stroke-width: 0.6; transition: fill 0.15s; }
.pip:not(.main-hand, .second-hand) circle { stroke-opacity: 0.4; }

text {
  fill: var(--ivory);
  font: 600 7.5px var(--font-sans);
  text-anchor: middle;
  dominant-baseline: central;
}
