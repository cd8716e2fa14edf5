.group { display: grid; grid-template-columns: minmax(0, 1fr); gap: 0.6rem; margin-bottom: 0.75rem }
.works h2 { color: var(--yes) }
.one_ask_away h2 { color: var(--maybe) }
.nothing { max-width: none; padding: 0.9rem 1rem; border: 1px dashed var(--border); border-radius: var(--radius) }
.roomy { width: 46rem }
.roomy form { max-width: none }
