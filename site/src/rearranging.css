.rescuer { padding: 0.65rem 1rem; border-top: 1px solid color-mix(in srgb, var(--ink) 15%, var(--tint)); background: var(--tint) }
.ask { max-width: 100%; border-color: var(--ink); background: var(--ink); color: var(--card); white-space: normal }
.ask:hover { filter: brightness(1.15) }
