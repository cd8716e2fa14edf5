.fixed { border-color: color-mix(in srgb, var(--ink) 40%, var(--card)); background: var(--tint) }
.fixed h2 { font-size: clamp(1.4rem, 4vw, 2rem) }
.eyebrow { color: var(--ink); font-size: 0.78rem; font-weight: 700; letter-spacing: 0.08em; text-transform: uppercase }
.row { --gap: 1rem }
.alert { max-width: none }
