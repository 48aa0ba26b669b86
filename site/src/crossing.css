ul { margin-top: 1rem; }

.primer { display: grid; grid-template-columns: repeat(auto-fit, minmax(13rem, 1fr)); gap: 1rem 1.5rem; padding-top: 1rem; border-top: 1px solid var(--line); color: var(--faint); font-size: 0.875rem; }
.primer h3 { display: flex; gap: 0.4rem; align-items: center; margin-bottom: 0.2rem; color: var(--gold); font-size: 1.15rem; }

.prospects { display: flex; flex-wrap: wrap; gap: 0.75rem 0.25rem; justify-content: center; font-size: 0.78rem; text-align: center; }
.prospects li { width: 9.6rem; }
.prospects h3 { font-size: 1.05rem; }
.sample { width: 6rem; margin-inline: auto; }

footer { display: flex; flex-wrap: wrap; gap: 0.4rem 1rem; justify-content: space-between; margin-top: 0.9rem; padding-top: 0.7rem; border-top: 1px solid var(--line); color: var(--faint); font-size: 0.85rem; }
.hues { display: flex; flex-wrap: wrap; gap: 0 0.7rem; }
.swatch { color: var(--cream); }
.swatch::before { content: ""; display: inline-block; width: 0.8rem; height: 0.8rem; margin-right: 0.3rem; border-radius: 50%; background: linear-gradient(var(--tip), var(--body) 45%, var(--base)); vertical-align: -0.1rem; }
