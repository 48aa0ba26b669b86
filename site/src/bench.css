.bench {
  --head-size: 8.6rem;
  display: grid;
  grid-template-columns: repeat(5, minmax(0, 1fr));
  outline: none;
  text-align: center;
}

.bench:focus-visible { outline: 2px solid var(--gold); }
.bench, li { border-radius: 10px; }
li { display: flex; flex-direction: column; }

.stand { position: relative; height: calc(var(--head-size) + 3.9rem); margin-bottom: 0.4rem; }

/* Each pot draws its own length of the plank. */
.stand::after {
  content: "";
  position: absolute;
  inset: auto 0 0;
  height: 0.7rem;
  background: linear-gradient(#a87c4f 25%, #74502f 25%, #573a21);
  box-shadow: 0 7px 7px -3px #0008;
}

/* Its picture has room for a stem, which on a low shelf reaches over the buttons above. */
.pot { position: absolute; bottom: 0.65rem; left: calc(50% - 2.9rem); width: 5.8rem; pointer-events: none; }
.vacant .pot { opacity: 0.35; }

.age { position: absolute; bottom: 1.05rem; left: 50%; translate: -50%; padding-inline: 0.25rem; border-radius: 3px; background: var(--cream); color: var(--ink); font-size: 0.66rem; white-space: nowrap; rotate: -3deg; }
.age.last { background: #521a12; color: var(--cream); }

@media (max-width: 44rem) {
  .bench { --head-size: 6.6rem; display: flex; flex-wrap: wrap; row-gap: 0.6rem; justify-content: center; }
  li { width: 33.3%; }

  /* A second shelf with nothing growing on it needs no headroom. */
  .vacant:nth-child(4) .stand, .vacant:nth-child(4) + li .stand { height: 3.8rem; }
}
