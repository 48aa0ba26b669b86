.restart { display: grid; gap: 0.5rem; width: 29rem; }
.restart > * { margin: 0; }
.choices { display: grid; grid-template-columns: repeat(auto-fit, minmax(8rem, 1fr)); gap: 0.5rem; }
form { display: grid; grid-template-columns: minmax(0, 1fr) auto; gap: 0.5rem; }
.refusal { color: var(--alarm); font-size: 0.875rem; }

/* It has to fit, or its last button's focus scrolls the question out of view. */
@media (max-height: 32rem) and (orientation: landscape) {
  .restart { gap: 0.3rem; width: 34rem; padding: 0.75rem 1rem; }
}
