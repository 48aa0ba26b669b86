.plan { display: grid; grid-template-columns: minmax(0, 1fr); gap: 0.75rem; margin-top: 1.5rem; scroll-margin-top: 1rem; }
.plan > header, .sum { text-align: center; }
.sum { color: var(--gold); font: 1.6rem var(--font-heading); }

article { display: grid; grid-template-columns: minmax(0, 2fr) minmax(0, 5fr); gap: 0.5rem 1.5rem; }
article > header { display: flex; flex-wrap: wrap; grid-column: 1 / -1; gap: 0 1rem; justify-content: space-between; align-items: baseline; }
article > div { display: grid; grid-template-rows: auto 1fr auto; gap: 0.3rem; }
h3 { color: var(--gold); font-size: 1.25rem; }
h4 { margin: 0; color: var(--faint); font-size: 0.8rem; font-weight: 400; }
h5 { margin: 0; font: 1.05rem var(--font-heading); }
.mine, .chance, .points { font-size: 0.85rem; }
.won { color: var(--gold); }

ul { display: grid; grid-template-columns: repeat(auto-fit, minmax(8rem, 1fr)); gap: 0.4rem; }
li { position: relative; padding: 0.5rem 0.3rem; border-radius: 10px; background: #0003; font-size: 0.78rem; line-height: 1.35; text-align: center; }
li:has(.winner) { box-shadow: inset 0 0 0 1px var(--gold); }
.picture { width: 5.6rem; margin: 0.9rem auto 0; }
.role { position: absolute; top: 0.35rem; left: 0.35rem; display: flex; gap: 0.15rem; align-items: center; padding-inline: 0.35rem; border-radius: 3px; background: var(--cream); color: var(--ink); font-size: 0.72rem; }
.winner { background: var(--gold); }
.copies span { color: var(--signal); font-weight: 700; }
.origin { margin-top: 0.2rem; color: var(--faint); }

@media (max-width: 68rem) {
  article { grid-template-columns: minmax(0, 1fr); }
}
