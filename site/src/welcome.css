.welcome { display: grid; gap: 1.5rem 4rem; max-width: 56rem; margin: clamp(1rem, 9vw - 1rem, 6rem) auto; padding: 0 1rem }
h1 { font-size: clamp(2rem, 6vw, 3rem); line-height: 1.08 }
.lead { font-size: 1.1rem }
.example { gap: 0.5rem; align-self: start }
.example li { display: grid; grid-template-columns: 6rem 1fr; padding: 0.75rem 1rem; border-radius: var(--radius); background: var(--tint); color: var(--ink) }

@media (min-width: 48rem) {
  .welcome { grid-template-columns: 1fr 22rem }
  .door { grid-row: span 2 }
}
