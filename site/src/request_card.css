.request { max-width: none; margin-bottom: 1rem; gap: 0.8rem; border-color: color-mix(in srgb, var(--ink) 45%, var(--card)); background: var(--tint) }
.request > .row:first-child { --gap: 1rem }
.day { white-space: nowrap }
.stakes { color: var(--ink); font-weight: 600 }
.note { font: italic 1.1rem var(--font-heading) }
textarea { min-height: 2.6rem; background: var(--card) }
.request > p { margin: 0 }
button:not(.primary) { background: var(--card) }
