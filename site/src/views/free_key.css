.message { color: var(--hand); font: 700 2rem/1.25 var(--font-letters); overflow-wrap: anywhere }
