.grid { max-height: 75vh; background: var(--card) }
.grid :global(th) { white-space: pre }
.answer { display: inline-flex; align-items: center; gap: 0.25rem; padding: 0.15rem 0.55rem; border-radius: 1rem; background: var(--tint); color: var(--ink); font-size: 0.8rem; font-weight: 600 }
.star { margin-inline-start: 0.35rem; color: var(--primary-text) }
.star :global(svg) { display: inline; fill: currentColor }
