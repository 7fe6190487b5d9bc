.controls { grid-template-rows: 1fr auto; row-gap: 0.75rem; scroll-margin-bottom: 0.5rem }
.advice { grid-area: 1 / 2 }
.dock { display: contents }
.dock > :global(.key) { grid-area: 1 / 1 / 3 }
.dock > .row { justify-content: end }

/* Any narrower, and a tape gives each word a line, which leaves no room for both her marks and the
   key. So the key is docked at the foot of the window, where nothing on the page can move it. */
@media (max-width: 75rem) {
  .controls { display: block }

  .dock {
    position: fixed;
    inset: auto 0 0;
    z-index: 1;
    display: grid;
    grid-template-columns: minmax(0, 20rem) 9.5rem;
    justify-content: center;
    gap: 0.6rem;
    height: var(--dock-height);
    padding: 0.5rem 3vw;
    border-top: 1px solid var(--border);
    background: var(--panel);
  }

  .dock > :global(.key) { grid-area: auto; align-self: stretch; gap: 0; padding: 0.2rem 0.5rem }
  .dock > :global(.key svg) { width: auto; height: 3.75rem }
  .dock > .row { display: grid; grid-template-columns: 100%; align-content: end; gap: 0.4rem }
  .dock > .row > button { padding-inline: 0.25rem }
}
