.ending { display: grid; gap: 0.4rem; justify-items: center; padding-top: 0.5rem; text-align: center; }
h2 { color: var(--gold); font-size: clamp(1.9rem, 5vw, 2.8rem); font-style: italic; line-height: 1.1; }
.result { font: 1.25rem var(--font-heading); }

.parade { display: flex; flex-wrap: wrap; gap: 0.8rem 1.5rem; justify-content: center; max-width: 62rem; margin: 0.6rem 0; }
.parade li { width: min(10.5rem, 40vw); }
.parade h3 { font-size: 1.1rem; }
.parade p { display: flex; gap: 0.2rem; justify-content: center; align-items: center; }
.parade .won { color: var(--gold); }
.next { display: flex; flex-wrap: wrap; gap: 0.5rem; justify-content: center; }
