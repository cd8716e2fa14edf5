.gathering { padding: 0.9rem 1rem; color: inherit; text-decoration: none; --gap: 0.9rem }
.gathering:hover { border-color: var(--primary-text) }
.badges { --gap: 0.4rem }
.undecided { display: grid; flex: none; place-items: center; width: 3.25rem; height: 3.75rem; border: 1.5px dashed var(--input); border-radius: 0.55rem; color: var(--primary-text); font-size: 1.3rem }
@media (width < 40rem) { .answer-now { flex-basis: 100% } }
