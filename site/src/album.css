.album { display: grid; grid-template-columns: repeat(auto-fill, minmax(min(11.5rem, 42vw), 1fr)); gap: 0.75rem; margin-top: 1rem; text-align: center; }
li { display: flex; flex-direction: column; gap: 0.2rem; }
h3 { font-size: 1.2rem; }
h3::first-letter { text-transform: uppercase; }
li .hint { font-size: 0.78rem; line-height: 1.35; }
.caption { margin-top: auto; color: var(--gold); font-size: 0.82rem; }

.missing { border-style: dashed; background: none; }
.missing .picture { opacity: 0.16; filter: grayscale(1); }
.missing .caption { color: var(--faint); }
