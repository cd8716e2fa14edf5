.leaf { display: grid; flex: none; width: 3.25rem; overflow: hidden; border: 1px solid var(--border); border-radius: 0.55rem; background: var(--card); text-align: center }
.leaf span { padding: 0.1rem; background: var(--ink, var(--primary-text)); color: var(--card); font-size: 0.68rem; font-weight: 700; letter-spacing: 0.08em; text-transform: uppercase }
.leaf b { padding-top: 0.2rem; color: var(--foreground); font: 700 1.45rem/1 var(--font-heading) }
.leaf small { color: var(--muted-foreground); font-size: 0.62rem }
