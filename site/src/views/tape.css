.tape {
  display: flex;
  align-items: center;
  padding-inline: 0.9rem;
  border-radius: 3px;
  background: linear-gradient(#f6eed9, #eadfc2);
  color: #22303f;
}

small {
  flex: 0 0 3.75rem;
  color: #6a6048;
  font-size: 0.7rem;
  letter-spacing: 0.08em;
  text-transform: uppercase;
}

svg { flex: 1; min-width: 0; height: 72px; overflow: visible; fill: currentColor }
text { text-anchor: middle }
.symbol { font: 700 18px var(--font-letters) }
.brace { opacity: 0.35 }
.flag { fill: var(--fault) }
.flag rect { fill-opacity: 0.45; stroke: var(--fault) }
.flag text { fill: white; font-size: 12px; font-weight: 700 }

@media (max-width: 40rem) {
  .tape { display: block; padding-inline: 0.6rem }
  .ink { transform: scaleY(0.5); transform-box: fill-box; transform-origin: center }
  svg { display: block; width: 100% }
}
