.glasshouse { display: grid; grid-template-columns: minmax(0, 1fr) 23rem; gap: 1.5rem; align-items: start; }
.work { display: grid; grid-template-columns: minmax(0, 1fr); gap: 0.9rem; }
aside { position: sticky; top: 1rem; max-height: calc(100dvh - 2rem); overflow-y: auto; }
.done { position: absolute; top: 0.75rem; right: 0.75rem; }

/* selection.look_at opens a sheet at the same width. */
@media (max-width: 68rem) {
  .glasshouse { grid-template-columns: minmax(0, 1fr); }
  aside { display: none; }
}
