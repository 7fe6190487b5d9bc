.practice { display: grid; grid-template-columns: minmax(0, 1fr) 21rem; gap: 1rem }
aside { font-size: 0.9rem }
aside :global(h2) { font-size: 1.1rem }
aside :global(.panel) { gap: 0.75rem; padding-block: 0.9rem }

@media (max-width: 60rem) {
  .practice { grid-template-columns: minmax(0, 1fr) }
}
