.sandbox { display: grid; grid-template-columns: 1fr minmax(0, 34rem); gap: 2rem; align-items: center; }
figure { width: min(100%, 33rem); margin: 0 auto; text-align: center; }
figcaption { margin-top: 0.75rem; }

.slider { display: grid; grid-template-columns: 17rem 1fr; align-items: center; font-weight: 400; }
.slider input { width: 100%; }
.blends { display: grid; grid-template-columns: 1fr 1fr; gap: 1rem; }

.recipes {
  display: grid;
  grid-template-columns: repeat(4, 1fr);
  padding: 0.8rem 0;
  border-block: 1px solid var(--line);
  font-size: 0.8rem;
  text-align: center;
}

.recipes li { display: grid; grid-template-rows: 1fr auto auto; gap: 0.25rem; }

@media (width < 62rem) {
  .sandbox { grid-template-columns: minmax(0, 1fr); gap: 1rem; }
  figure { width: min(100%, 16rem); }
  .slider { grid-template-columns: 1fr; }
}
