.awaited { max-width: none; margin: 0; padding: 0.4rem 1rem; border-top: 1px solid var(--border); background: var(--tint); list-style: none }
.awaited > li { min-height: 2.25rem; margin: 0; row-gap: 0 }
