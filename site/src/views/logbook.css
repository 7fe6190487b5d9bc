.records { display: grid; grid-template-columns: repeat(auto-fit, minmax(min(26rem, 100%), 1fr)); gap: 1rem }
dl { display: grid; grid-template-columns: repeat(3, 1fr); gap: 0.5rem }
dl > div { display: block }
dt { color: var(--muted-foreground); font-size: 0.85rem }
dd { margin: 0; color: var(--tint); font-size: min(1.7rem, 5.5vw); font-weight: 700 }

.bars { display: flex; gap: min(4px, 0.4vw); margin-bottom: 0.4rem; padding: 0 }

.bars li {
  display: grid;
  grid-template: 5rem auto / minmax(0, 1fr);
  flex: 0 1 2.25rem;
  align-items: end;
  gap: 0.25rem;
  min-width: 0;
  margin: 0;
  font: min(0.8rem, 2.6vw) var(--font-letters);
  text-align: center;
}

.bars i { min-height: 2px; border-radius: 3px 3px 0 0; background: var(--tint) }
figcaption { color: var(--muted-foreground); font-size: 0.85rem }
.letter b { margin-inline-end: 0.9rem; font: 700 1.15rem var(--font-letters) }
.panel :global(td.ear), .panel :global(td.hand) { color: var(--tint) }
#word-record dl { grid-template-columns: repeat(2, 1fr); margin: 0 }

.panel :global(tr) { --row-background: var(--panel) }
.panel :global(thead th) { background: var(--panel) }

/* Any narrower, and the table's rows are cards. */
@media (width > 48rem) {
  #word-record dl { grid-template-columns: repeat(4, 1fr) }
  .panel :global(tr > :first-child) { padding-inline-start: 0.75rem }
  .panel :global(tr > :last-child) { padding-inline-end: 0.75rem }
  .panel :global(tbody tr:hover) { --row-background: var(--secondary) }
}
