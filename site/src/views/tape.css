.tape {
  display: flex;
  align-items: center;
  padding-inline: 0.9rem;
  border-radius: 3px;
  background: linear-gradient(#f6eed9, #eadfc2);
  color: #22303f;
}

small {
  flex: 0 0 3.75rem;
  color: #6a6048;
  font-size: 0.7rem;
  letter-spacing: 0.08em;
  text-transform: uppercase;
}

svg { flex: 1; min-width: 0; height: 72px; overflow: visible; fill: currentColor }
text { text-anchor: middle }
.symbol { font: 700 18px var(--font-letters) }
.brace { opacity: 0.35 }
.flag { fill: var(--fault) }
.flag rect { fill-opacity: 0.45; stroke: var(--fault) }
.flag text { fill: white; font-size: 12px; font-weight: 700 }

@media (max-width: 40rem) {
  .tape { display: block; padding-inline: 0.6rem }
  .ink { transform: scaleY(0.5); transform-box: fill-box; transform-origin: center }
  svg { display: block; width: 100% }
}

/* Three words are too long for a narrow tape, so each gets a line there. All three lines are always
   drawn, or the key would move under her finger. */
.tapes { container-type: inline-size }
.lines { display: flex; flex: 1; min-width: 0 }
.lines svg { flex: none; width: var(--in-row) }
.lines .symbol { font-size: 15px }

@container (max-width: 46rem) {
  .of-words { display: block; padding-top: 0.2rem }
  .of-words small { display: block; line-height: 1 }
  .lines { flex-direction: column }
  .lines svg { width: var(--stacked); margin-bottom: -6px }
  .lines svg:last-child { margin-bottom: 0 }
  .tape:first-child .lines svg { margin-top: -16px }
}
