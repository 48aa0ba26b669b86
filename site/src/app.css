.page { max-width: 86rem; margin-inline: auto; padding: 0.75rem 1.5rem 2rem; background: none; }
header { display: flex; flex-wrap: wrap; gap: 0.5rem 2rem; align-items: center; }
h1 { font-size: 1.75rem; }
h1 em { color: #f5a0ba; }
main { padding: 0.75rem 0 0; }

.plot { margin-left: auto; color: var(--gold); font: 1.1rem var(--font-heading); white-space: nowrap; }
.standing { display: flex; gap: 1.25rem; margin: 0; }
.standing div { display: flex; gap: 0.4rem; align-items: baseline; }
.standing dt { color: var(--faint); font-size: 0.8rem; }
.standing dd { margin: 0; font: 1.35rem var(--font-heading); }

@media (max-width: 44rem) {
  .page { padding-inline: 0.6rem; }
  header { gap: 0 0.5rem; }
  h1 { width: 100%; font-size: 1.6rem; }
  .plot { width: 100%; margin: 0; }
  .standing { margin: 0 auto 0 0; }
  .rooms { order: 1; width: 100%; }
}
