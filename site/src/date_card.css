.date { position: relative; overflow: hidden; padding: 0 }
.date:not(.tone-quiet) { border-color: color-mix(in srgb, var(--ink) 40%, var(--card)) }
.summary { padding: 0.9rem 2.75rem 0.9rem 1rem; --gap: 0.9rem }
.remove { position: absolute; inset: 0.4rem 0.4rem auto auto; color: var(--muted-foreground) }
.tally { display: flex; flex-wrap: wrap; align-items: center; gap: 0.2rem 0.6rem; margin-top: 0.2rem; font-size: 0.9rem }
.obstacles { font-size: 0.9rem }

.dots { display: inline-flex; flex-wrap: wrap; gap: 0.2rem }
.dots i { width: 0.7rem; height: 0.7rem; border: 1.5px solid var(--ink); border-radius: 50% }
.dots .filled { border-color: var(--yes); background: var(--yes) }
