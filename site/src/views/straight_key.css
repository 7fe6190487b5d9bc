.key {
  display: grid;
  grid-template-columns: minmax(0, 1fr);
  justify-items: center;
  align-self: start;
  gap: 0.4rem;
  width: 100%;
  padding: 0.5rem 1rem;
  border: 1px solid var(--border);
  border-radius: 0.75rem;
  background: var(--well);
  touch-action: none;
  -webkit-user-select: none;
  user-select: none;
}

svg { width: 12.5rem; height: auto }
small { color: var(--muted-foreground) }
small::first-letter { text-transform: uppercase }
.base { fill: #6b4126 }
.brass { fill: #e3bb62 }
.dull-brass { fill: #a9823a }
.knob { fill: #39434f; stroke: #66727f }
.spring { fill: none; stroke: #97a3b0; stroke-width: 2; stroke-linejoin: round }
.spark { fill: var(--hand); opacity: 0; filter: blur(5px) }
.lever { transform: rotate(-6deg); transform-origin: 76px 49px; transition: transform 25ms }
.down { border-color: var(--hand) }
.down .lever { transform: none }
.down .spark { opacity: 1 }

@media (pointer: coarse) {
  .for-keyboard { display: none }
}
