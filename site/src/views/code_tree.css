svg { width: 100%; height: 290px; overflow: visible }
line { stroke: #566372; stroke-width: 2; stroke-linecap: round }
line.dotted { stroke-dasharray: 0 7; stroke-width: 3 }
line.lit { stroke: var(--hand); stroke-width: 4 }
circle { fill: var(--well); stroke: #566372 }
.lit circle { stroke: var(--hand); stroke-width: 2 }
.root, .reached circle { fill: var(--hand); filter: drop-shadow(0 0 8px var(--hand)) }
.reached text { fill: var(--well) }

text {
  fill: var(--foreground);
  font: 700 16px var(--font-letters);
  text-anchor: middle;
  dominant-baseline: central;
}

@media (max-width: 40rem) {
  g circle { transform: scale(0.63); transform-box: fill-box; transform-origin: center }
  text { font-size: 12px }
}
