.reminder { margin-bottom: 1rem; border-color: var(--primary-text); --gap: 1rem }
.reminder h2 { font-size: 1.2rem }
