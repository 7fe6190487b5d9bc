.dials { display: grid; grid-template-columns: auto 1fr 3.5rem; align-items: center; gap: 0.3rem 0.75rem }
input { width: 100%; min-width: 0 }
output { color: var(--ear); font-variant-numeric: tabular-nums; text-align: end }
