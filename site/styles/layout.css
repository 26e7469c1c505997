html, body { background: var(--paper); }

main {
  display: grid;
  grid-template-columns: minmax(0, 1fr);
  gap: 1rem;
  max-width: 86rem;
  margin: 0 auto;
  padding: 1.1rem 1.5rem 3rem;
}

h1 { font-size: 1.75rem; letter-spacing: -0.01em; }
h2 { font-family: var(--font-heading); font-size: 1.3rem; }
h2, h3, p { margin: 0; }

.masthead, .bar {
  display: flex;
  flex-wrap: wrap;
  align-items: center;
  justify-content: space-between;
  gap: 0.5rem 1rem;
}

.masthead p { color: var(--muted-foreground); }

.panel {
  display: grid;
  grid-template-columns: minmax(0, 1fr);
  align-content: start;
  gap: 0.75rem;
  padding: 1rem 1.1rem;
  border: 1px solid var(--border);
  border-radius: 12px;
  background: var(--card);
}

@media (max-width: 40rem) {
  main { padding: 0.75rem 0.5rem 2rem; }
  .masthead { padding: 0 0.25rem; }
  .panel { padding: 0.75rem; }
}

.desk { display: grid; grid-template-columns: minmax(0, 1fr) 23rem; gap: 1rem; align-items: start; }
.column { display: grid; grid-template-columns: minmax(0, 1fr); gap: 1rem; }

/* In one column, the verdicts come straight after the charts. */
@media (max-width: 60rem) {
  .desk { grid-template-columns: minmax(0, 1fr); }
  .column { display: contents; }
  .column:first-child > :not(.workbench) { order: 1; }
}
