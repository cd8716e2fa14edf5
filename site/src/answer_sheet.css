.sheet .card { padding: 0.9rem 1rem; --gap: 0.9rem }
.answers { display: flex; gap: 0.4rem }
.answers button:hover { background: var(--tint) }
.answers button[aria-pressed=true] { border-color: var(--ink); background: var(--ink); color: var(--card) }

@media (max-width: 40rem) {
  .answers { width: 100% }
  .answers button { flex: auto; min-height: 2.75rem; padding-inline: 0.5rem }
}
