.guests li { flex-wrap: nowrap }
.who { flex: 1; min-width: 0; overflow-wrap: anywhere }
.essential { flex: none; align-self: center }
.new-name { flex: 1 1 15rem }
.new-name input { width: 100% }

/* A dot hangs in the gap before each part, and is clipped off a part that begins a line. */
.standing { gap: 0 1.5rem; clip-path: inset(-0.4rem) }
.standing > :global(*) { position: relative; overflow: visible }
.standing > :global(*)::before { content: "·" / ""; position: absolute; inset-inline-start: -0.9rem; color: var(--muted-foreground); font-weight: 700; pointer-events: none }
