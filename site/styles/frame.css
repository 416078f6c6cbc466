/* The bar along the top, the bench with the plate on it, and the findings beside that. */
.app {
  display: grid;
  grid-template: auto minmax(0, 1fr) / minmax(0, 1fr) 25rem;
  height: 100dvh;
}

.top-bar {
  grid-column: 1 / -1;
  display: flex;
  flex-wrap: wrap;
  align-items: center;
  gap: 0.4rem 1rem;
  padding: 0.5rem 1rem;
  border-bottom: 1px solid var(--border);
}

.top-bar h1 { display: flex; align-items: center; gap: 0.5rem; margin: 0; font-size: 1.1rem; white-space: nowrap }
.top-bar h1 svg { color: var(--primary-text) }
.top-bar .actions { display: flex; align-items: center; gap: 0.25rem; margin-inline-start: auto }
.top-bar .actions.main { gap: 0.4rem; margin-inline-start: 0 }
.job-name { flex: 1 1 8rem; width: 8rem; max-width: 20rem }

.bench {
  display: grid;
  grid-template: auto minmax(0, 1fr) auto / minmax(0, 1fr);
  background: radial-gradient(circle at 50% 40%, #1a222c, #0e1319);
  color: var(--foreground);
}

.help { display: grid; gap: 0.7rem }
.help > * { margin: 0 }

@media (max-width: 56rem) {
  .app { grid-template: auto auto auto / minmax(0, 1fr); height: auto }
}
