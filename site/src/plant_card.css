.head {
  position: relative;
  z-index: 1;
  display: block;
  width: min(100%, var(--head-size));
  margin-inline: auto;
  padding: 0;
  border-radius: 50%;
  background: none;
  transition: scale 0.25s;
}

.head:hover { scale: 1.07; }
.head.selected::before { content: ""; position: absolute; inset: -14%; z-index: -1; background: radial-gradient(closest-side, #fff3c455 55%, transparent); pointer-events: none; }

.contender {
  position: absolute;
  top: 0;
  right: 0;
  display: grid;
  place-items: center;
  width: 1.7rem;
  height: 1.7rem;
  border-radius: 50%;
  background: var(--gold);
  color: var(--ink);
  box-shadow: 0 1px 5px #0008;
}

h3 { font-size: 1.05rem; line-height: 1.25; }
.facts { font-size: 0.78rem; }

.secrets {
  display: flex;
  flex-wrap: wrap;
  gap: 0.2rem;
  justify-content: center;
  align-items: center;
  min-height: 1.2rem;
  margin-block: 0.1rem 0.4rem;
  color: var(--faint);
  font-size: 0.72rem;
}

.secret { padding-inline: 0.22rem; border: 1px solid var(--signal); border-radius: 5px; background: var(--signal); color: var(--ink); font-weight: 700; line-height: 1.3; }
.unsure { border-style: dashed; background: none; color: var(--signal); font-weight: 400; }

@media (max-width: 44rem) {
  .head.selected::before { inset: -8%; }
}
