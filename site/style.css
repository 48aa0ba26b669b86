@import "stet/look";
@import "./tints.css";

@palette { color: #f0c75e; gray: warm }

/* The page is a glasshouse at dusk, whatever the device prefers, since pale petals need the dark. */
:root {
  --font-heading: "Iowan Old Style", "Palatino Linotype", Palatino, Georgia, "Liberation Serif", serif;
  --radius: 9px;
  --ink: #0e1c17;
  --cream: #f6efdc;
  --faint: #aec0b1;
  --gold: var(--primary);
  --alarm: #ffa392;
  --line: #ffffff1f;
}

.dark {
  --background: var(--ink);
  --foreground: var(--cream);
  --card: #172b23;
  --popover: var(--card);
  --muted: #21382e;
  --secondary: #29453a;
  --accent: #315243;
  --border: #31493e;
  --muted-foreground: var(--faint);
}

body { min-height: 100dvh; background: radial-gradient(70rem 36rem at 35% 4rem, #214234, transparent) no-repeat var(--ink); }
h1, h2, h3, p { margin: 0; }
h1, h2, h3 { font-family: var(--font-heading); font-weight: 500; letter-spacing: 0; }
h2 { font-size: 1.35rem; }

/* Every list here is a row or a grid of things, and none is prose. */
ul, ol { margin: 0; padding: 0; list-style: none; }

[role="tabpanel"] { border-radius: 14px; outline-color: color-mix(in srgb, var(--gold) 33.3%, transparent); }

/* A button can show between two toasts, or past a toast's corner. */
.toasts { pointer-events: none; }
.toast { pointer-events: auto; }

.panel { padding: 1rem; border: 1px solid var(--line); border-radius: 14px; background: var(--card); }
.hint { color: var(--faint); font-size: 0.875rem; }

.toolbar { display: flex; flex-wrap: wrap; gap: 0.6rem 1rem; align-items: center; }
.toolbar > div { flex: 1 1 16rem; }

.actions { display: flex; flex-wrap: wrap; gap: 0.25rem; justify-content: center; margin-top: auto; }
.actions [aria-pressed="true"] { border-color: var(--gold); background: var(--gold); color: var(--ink); }

.signal-a { --signal: #8cc8ff; }
.signal-b { --signal: #ff9cc2; }
.signal-c { --signal: #ffd067; }

.letter {
  display: inline-block;
  width: 1.3rem;
  border-radius: 50%;
  background: var(--signal);
  color: var(--ink);
  font-size: 0.75rem;
  line-height: 1.3rem;
  text-align: center;
}

@media (max-width: 44rem) {
  .panel { padding: 0.7rem; }
  .actions button:not(.icon) { padding-inline: 0.4rem; font-size: 0.78rem; }
}
