.diagram {
  display: grid;
  grid-template-columns: repeat(7, minmax(0, 1fr));
  min-height: 12.2rem;
  text-align: center;
}

.diagram li { display: flex; flex-direction: column; padding-block: 0.2rem; border-radius: 6px; }
.diagram li:nth-child(odd) { background: #ffffff0a; }
small { margin-bottom: 0.2rem; font-size: 0.7rem; color: var(--faint); }

.band { position: relative; height: 1.05rem; margin-bottom: 0.55rem; background: color-mix(in srgb, var(--signal) 7%, transparent); font: 700 0.68rem/1.05rem var(--font-sans); }
.lit { background: var(--signal); color: var(--ink); }

.carried::after, .dots { border-top: 3px dotted var(--signal); }
.carried::after { content: ""; position: absolute; inset: auto 1px -5px; }
.no-ring { width: 0.85rem; height: 0.85rem; border: 2px solid var(--signal); border-radius: 50%; background: linear-gradient(135deg, transparent 42%, var(--signal) 0 58%, transparent 0); }
.band .no-ring { position: absolute; top: 0.1rem; left: calc(100% + 0.2rem); }
.with-margin { margin-right: 1.05rem; }

.key { --signal: var(--faint); display: flex; flex-wrap: wrap; gap: 0 0.8rem; justify-content: center; font-size: 0.7rem; color: var(--faint); }
.key li { display: flex; gap: 0.3rem; align-items: center; }
.dots { width: 0.95rem; }

.listed { font-size: 0.72rem; line-height: 1.15; color: var(--faint); }
.listed b { display: block; margin-top: 0.2rem; font-size: 1rem; color: var(--cream); }
.folded { margin-block: auto; font-size: 0.7rem; color: var(--faint); }
