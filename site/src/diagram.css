.diagram {
  display: grid;
  grid-template-columns: repeat(7, minmax(0, 1fr));
  min-height: 12.2rem;
  margin: 0;
  padding: 0;
  list-style: none;
  text-align: center;
}

li { display: flex; flex-direction: column; margin: 0; padding-block: 0.2rem; border-radius: 6px; }
li:nth-child(odd) { background: #ffffff0a; }
small { margin-bottom: 0.2rem; font-size: 0.7rem; color: var(--faint); }

.band { position: relative; height: 1.05rem; margin-bottom: 0.55rem; background: color-mix(in srgb, var(--signal) 7%, transparent); font: 700 0.68rem/1.05rem var(--font-sans); }
.lit { background: var(--signal); color: var(--ink); }
.carried::after { content: ""; position: absolute; inset: auto 1px -5px; border-top: 3px dotted var(--signal); }

.listed { font-size: 0.72rem; line-height: 1.15; color: var(--faint); }
.listed b { display: block; margin-top: 0.2rem; font-size: 1rem; color: var(--cream); }
.folded { margin-block: auto; font-size: 0.7rem; color: var(--faint); }
