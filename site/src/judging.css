.wishes { display: grid; grid-template-columns: 1.15fr 1fr 1fr; gap: 0.5rem; }
.wishes li { display: flex; gap: 0.6rem; align-items: center; padding: 0.4rem 0.8rem; border: 1px solid var(--line); border-radius: 10px; font-size: 0.875rem; line-height: 1.3; }
.wishes small { display: block; color: var(--faint); font-size: 0.72rem; }

.wishes .current {
  border-color: color-mix(in srgb, var(--gold) 53.3%, transparent);
  background: color-mix(in srgb, var(--gold) 7.8%, transparent);
  color: var(--gold);
}

.wishes :global(svg) { flex: none; width: 1.5rem; height: 1.5rem; }

.verdict { width: 25rem; text-align: center; }
.verdict h2 { font-size: 1.6rem; }
.verdict button { width: 100%; margin-top: 0.8rem; }
figure { position: relative; width: min(100%, 16rem, 36dvh); margin: 0.5rem auto; }
figcaption { color: var(--cream); font: 1.05rem var(--font-heading); }

dl { display: block; margin-block: 0.8rem 0.4rem; }
dl div { display: flex; gap: 1rem; justify-content: space-between; padding-block: 0.25rem; text-align: start; }
dd { margin: 0; }
.total { border-top: 1px solid var(--line); }
.total > * { color: var(--gold); font: 1.3rem var(--font-heading); }

.rosette { position: absolute; right: -2rem; bottom: 1.5rem; width: 4.4rem; rotate: 10deg; }
.rosette circle { fill: var(--gold); }
.rosette text { fill: #4a3105; font: 700 17px var(--font-heading); }

@media (prefers-reduced-motion: no-preference) {
  .rosette { animation: pin 0.4s 0.5s backwards; }
}

@keyframes pin {
  from { opacity: 0; scale: 1.6; }
}

/* The verdict has to fit, or its button's focus scrolls the flower out of view. */
@media (max-height: 32rem) and (orientation: landscape) {
  .verdict:has(figure) { display: grid; grid-template-columns: 2fr 3fr; gap: 0 1.5rem; width: 36rem; padding: 0.75rem 1rem; }
  .verdict figure { grid-area: 1 / 1 / span 4; align-self: center; width: min(100%, 50dvh); }
  .rosette { right: -1rem; bottom: 3rem; width: 3rem; }
}

@media (max-width: 44rem) {
  .wishes { grid-template-columns: repeat(3, 78%); overflow-x: auto; }
}
