.close-up { display: grid; gap: 0.6rem; }
.portrait { width: min(100%, 14rem); margin-inline: auto; }
header { text-align: center; }
h2 { font-size: 1.6rem; font-style: italic; }
.variety { font-size: 0.875rem; }
.prize { display: flex; gap: 0.3rem; justify-content: center; align-items: center; color: var(--gold); font-size: 0.83rem; }

.genes { display: grid; gap: 0.25rem; font-size: 0.83rem; }
em { color: var(--signal); font-style: normal; }
.blends { color: var(--faint); }
