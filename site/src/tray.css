.tray {
  --head-size: 6.6rem;
  display: grid;
  grid-template-columns: repeat(auto-fill, minmax(9.2rem, 1fr));
  gap: 0.5rem;
  margin-top: 0.5rem;
  outline: none;
  text-align: center;
}

li { position: relative; display: flex; flex-direction: column; padding: 0.5rem 0.25rem; border-radius: 10px; background: #0003; }

/* The label is drawn over the flower, but its tooltip's box is under it, so the flower gets the press. */
.tag { position: absolute; top: 0.4rem; left: 0.4rem; }
.tag span { position: relative; z-index: 2; display: block; padding-inline: 0.4rem; border-radius: 3px; background: var(--cream); color: var(--ink); font-size: 0.72rem; rotate: -6deg; pointer-events: none; }

.orders { margin-top: 0.5rem; }
.orders [aria-pressed="true"] { background: var(--gold); color: var(--ink); }
.promise { margin-block: -0.3rem 0.3rem; color: var(--gold); font-size: 0.78rem; }
.wanted { display: flex; gap: 0.4rem; margin-top: 0.4rem; color: var(--faint); font-size: 0.8rem; }
.wanted :global(svg) { flex: none; margin-top: 0.15rem; color: var(--gold); }
.wanted strong { color: var(--gold); font-weight: 500; }
.dying-out { color: var(--alarm); }
.looks { display: flex; gap: 0.3rem; justify-content: center; align-items: center; color: var(--faint); font-size: 0.875rem; }

/* The columns are the same before and after the buds open. The gap is more than a scroll bar that
   appears can shift them by, or than a browser moves a touch to reach the nearest button. */
.toolbar > .controls { display: grid; flex: 0 1 auto; grid-template-columns: 7.75rem auto; gap: 1.25rem; align-items: center; }
.controls button { height: auto; padding-block: 0.25rem; white-space: normal; line-height: 1.2; }
.skip { padding-inline: 0; }

/* A full tray with its figures can be taller than the window. A phone has no room to spare for this. */
@media (width > 44rem) {
  .wanted { position: sticky; top: 0; z-index: 3; margin-block: 0.2rem -0.2rem; padding-block: 0.2rem; background: var(--card); }
  li, .tray :global(button) { scroll-margin-top: 3rem; }
}

@media (max-width: 44rem) {
  .tray { --head-size: 5.6rem; grid-template-columns: repeat(auto-fill, minmax(6.4rem, 1fr)); gap: 0.3rem; }
}
