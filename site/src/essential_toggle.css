.star { flex: none; color: var(--muted-foreground) }
.star[aria-pressed=true] { border-color: var(--primary-text); background: color-mix(in srgb, var(--primary) 12%, var(--card)); color: var(--primary-text) }
.star[aria-pressed=true] :global(svg) { fill: currentColor }
