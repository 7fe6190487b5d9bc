/* send.stet gives the panel one of these two classes, by the window's width. */
.controls { scroll-margin-bottom: 0.5rem }
.dock > .row { justify-content: end }

/* In a wide window, the key is beside the advice and the buttons. */
.undocked .controls { display: grid; grid-template: 1fr auto / 15rem 1fr; gap: 0.75rem 1.25rem }
.undocked .advice { grid-area: 1 / 2 }
.undocked .dock { display: contents }
.undocked .dock > :global(.key) { grid-area: 1 / 1 / 3 }

/* In a narrow one, it's at the foot of the window, where nothing on the page can move it. */
.docked .dock {
  position: fixed;
  inset: auto 0 0;
  z-index: 1;
  display: grid;
  grid-template-columns: minmax(0, 20rem) 9.5rem;
  justify-content: center;
  gap: 0.6rem;
  height: var(--dock-height);
  padding: 0.5rem 3vw;
  border-top: 1px solid var(--border);
  background: var(--panel);
}

.docked .dock > :global(.key) { align-self: stretch; gap: 0; padding: 0.2rem 0.5rem }
.docked .dock > :global(.key svg) { width: auto; height: 3.75rem }
.docked .dock > .row { display: grid; grid-template-columns: 100%; align-content: end; gap: 0.4rem }
.docked .dock > .row > button { padding-inline: 0.25rem }

/* The page leaves room for it there. */
:global(html:has(.docked)) {
  --dock-height: 7rem;
  padding-bottom: var(--dock-height);
  scroll-padding-bottom: var(--dock-height);
}
