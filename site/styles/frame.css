/* The bar along the top, the bench with the plate on it, and the findings beside that. */
.app {
  display: grid;
  grid-template: auto minmax(0, 1fr) / minmax(0, 1fr) 25rem;
  height: 100dvh;
}

.top-bar {
  grid-column: 1 / -1;
  display: flex;
  flex-wrap: wrap;
  align-items: center;
  gap: 0.4rem 1rem;
  padding: 0.5rem 1rem;
  border-bottom: 1px solid var(--border);
}

.top-bar h1 { display: flex; align-items: center; gap: 0.5rem; margin: 0; font-size: 1.1rem; white-space: nowrap }
.top-bar h1 svg { color: var(--primary-text) }
.top-bar .actions { display: flex; align-items: center; gap: 0.25rem; margin-inline-start: auto }
.top-bar .actions.main { gap: 0.4rem; margin-inline-start: 0 }
.job-name { flex: 1 1 8rem; width: 8rem; max-width: 20rem }

.bench {
  display: grid;
  grid-template: auto minmax(0, 1fr) auto / minmax(0, 1fr);
  background: radial-gradient(circle at 50% 40%, #1a222c, #0e1319);
  color: var(--foreground);
}

.help { display: grid; gap: 0.7rem }
.help > * { margin: 0 }
.help h2 { outline: none }

@media (max-width: 79rem) {
  .app { grid-template-columns: minmax(0, 1fr) 23rem }
}

/* On a narrow screen the findings go under the bench, and the whole page scrolls. */
@media screen and (max-width: 60rem) {
  .app { grid-template: auto auto auto / minmax(0, 1fr); height: auto }
  .bench { grid-template-rows: auto min(77vw, 70dvh) auto }
}

@media screen and (max-width: 40rem) {
  .bench { grid-template-rows: auto calc(min(77vw, 70dvh) + 2.5rem) auto }
  .top-bar { gap: 0.4rem 0.5rem; padding-inline: 0.6rem }
  .top-bar h1 span { position: absolute; clip-path: inset(50%) }
  .top-bar .actions { gap: 0 }
  .top-bar .actions.main { flex: 1 0 100% }
  .top-bar .actions.main > button { flex: auto; padding-inline: 0.5rem }
  .job-name { flex-basis: 5rem; width: 5rem }
}
