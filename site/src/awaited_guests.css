.awaited { max-width: none; margin: 0; padding: 0; background: var(--tint); list-style: none }
.awaited > li { margin: 0; padding: 0.45rem 1rem; border-top: 1px solid var(--border); row-gap: 0 }
.awaited p { max-width: none }
.link { font-size: 0.9rem; font-weight: 600 }
