.controls { display: grid; grid-template-columns: 15rem 1fr; gap: 1rem 1.25rem }
.beside { display: grid; align-content: space-between; gap: 0.75rem }
.beside > .row { justify-content: end }
.message { color: var(--hand); font: 700 2rem/1.25 var(--font-letters); overflow-wrap: anywhere }

@media (max-width: 40rem) {
  .controls { grid-template-columns: 1fr }
}
