.grid { max-height: 75vh }
.grid :global(th) { padding-block: 0.4rem; white-space: pre }
.legend { font-size: 0.9rem; column-gap: 1.2rem }
.legend > span { display: inline-flex; align-items: center; gap: 0.4rem }

.answer { position: relative; display: inline-grid; place-items: center; width: 2.4rem; height: 1.7rem; border-radius: 0.5rem; background: var(--tint); color: var(--ink); vertical-align: middle }
.answer.tone-yes { background: var(--ink); color: var(--card) }
.missing { border: 1px dashed var(--input) }

.star { margin-inline-end: 0.35rem; color: var(--primary-text) }
.star :global(svg) { display: inline; fill: currentColor }
