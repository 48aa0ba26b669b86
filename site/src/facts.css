.fertility { color: #a5dcae; white-space: nowrap; }
.halved { color: var(--gold); }
.sterile { color: var(--alarm); }
