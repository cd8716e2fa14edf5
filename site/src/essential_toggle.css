.star { flex: none; padding-inline: 0.7rem; color: var(--muted-foreground) }
.star[aria-pressed=true] { background: var(--primary); color: var(--primary-foreground) }
.star[aria-pressed=true] :global(svg) { fill: currentColor }
