@import "stet/look";

@palette { color: #0b6e99; gray: cool }

:root {
  --font-size: 14px;
  --urgent: light-dark(#a21caf, #f0abfc);
  --flying: light-dark(#6cb8e6, #1f6f9f);
  --cooling: light-dark(#b6bfcc, #5a6475);
  --charging: light-dark(#f7cd52, #b58a1b);
  --full: light-dark(#d3f0dc, #1d4631);
  --gutter: max(clamp(0.5rem, 2vw, 1.5rem), (100% - 88rem) / 2);
}

body {
  min-height: 100dvh;
  background: light-dark(var(--secondary), var(--sidebar));
  font-variant-numeric: tabular-nums;
}
small { color: var(--muted-foreground) }

.masthead {
  display: flex;
  gap: 0.5rem;
  align-items: center;
  justify-content: space-between;
  min-height: 3.25rem;
  padding: 0 var(--gutter);
  color: white;
  background: #0c2a3a;
}
.masthead h1 {
  display: flex;
  gap: 0.5rem;
  align-items: center;
  margin: 0;
  font-size: 1.05rem;
  white-space: nowrap;
}
.masthead [role="tablist"] { margin: 0 auto 0 1.5rem; border: 0; box-shadow: none }
.masthead h1 svg { color: #fad201 }

main, .screen {
  display: grid;
  grid-template-columns: minmax(0, 1fr);
  gap: 0.9rem;
  margin: 0;
  padding: 0;
}
main { padding: 0.9rem var(--gutter) 2rem }
.overview {
  display: flex;
  flex-wrap: wrap;
  gap: 0.75rem 2rem;
  align-items: center;
  justify-content: space-between;
}

.overview > small { max-width: 10rem; line-height: 1.25 }

.panel {
  min-width: 0;
  padding: 0.85rem 1rem;
  border: 1px solid var(--border);
  border-radius: 12px;
  background: var(--card);
}
.panel > header {
  display: flex;
  flex-wrap: wrap;
  gap: 0.4rem 1rem;
  align-items: center;
  justify-content: space-between;
  margin-bottom: 0.6rem;
}
.panel h2 { margin: 0; font-size: 1rem }

.footnote { margin: 0.6rem 0 0; font-size: 0.8rem; color: var(--muted-foreground) }

/* Red is kept for what can't fly, so urgency has a color of its own. */
.badge.urgent { flex: none; color: var(--card); background: var(--urgent) }

/* Toasts keep to the left, where they don't cover the next swap. */
.toasts { --toasts-inset: auto auto 1rem 1rem }
.tools { --gap: 0.15rem; flex-wrap: nowrap }
.beside { display: grid; grid-template-columns: minmax(0, 1fr) 24rem; gap: 0.9rem }
.rail { display: grid; grid-template-columns: minmax(0, 1fr); gap: 0.9rem; align-content: start }

.panel .sortable { gap: 0; min-width: 0 }
.panel .sortable-row { gap: 0; padding: 0; border: 0 }
.waiting .sortable { min-height: 0.5rem }

.fields {
  display: grid;
  grid-template-columns: repeat(auto-fit, minmax(11rem, 1fr));
  gap: 0.9rem;
  align-items: start;
}
.fields .footnote, .fields label:has([role="switch"]) { grid-column: 1 / -1 }
footer .aside { margin-inline-end: auto }

.clash {
  display: flex;
  gap: 0.45rem;
  margin: 0;
  padding: 0.45rem 0.6rem;
  border-radius: var(--radius);
  background: var(--warning-soft);
}
.clash svg { flex: none; margin-top: 0.15rem; color: var(--warning) }

@media (width < 62rem) {
  .beside { grid-template-columns: minmax(0, 1fr) }
  .rail { order: -1 }
  .overview > small { order: 1; max-width: none }
}

@media (width < 46rem) {
  .masthead { flex-wrap: wrap; gap: 0; padding-top: 0.4rem }
  .masthead [role="tablist"] { order: 1; width: 100%; margin: 0 }
}
