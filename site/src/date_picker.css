.picker { display: grid; grid-template-columns: repeat(auto-fit, minmax(min(17rem, 100%), 1fr)); align-items: start; gap: 1rem 2.5rem }
.month { display: flex; align-items: center; justify-content: space-between; margin-bottom: 0.4rem }

.days { display: grid; grid-template-columns: repeat(7, minmax(0, 1fr)); gap: 0.2rem; text-align: center }
.days small { color: var(--muted-foreground) }
.days button { height: 2.5rem; justify-content: center; border-radius: 0.55rem; text-align: center }
.days button:enabled:hover { background: var(--muted) }
.days button:disabled { opacity: 0.35 }
.days button[aria-current] { box-shadow: inset 0 0 0 1px var(--input) }
.days button:enabled[aria-pressed=true] { background: var(--primary); color: var(--primary-foreground); font-weight: 600 }

.times { display: grid; gap: 0.5rem }
.picked { display: flex; align-items: center; gap: 0.25rem }
.times label { flex: 1; display: flex; flex-direction: row; align-items: center; justify-content: space-between }
.times input { flex: none; width: 8.5rem }
.times .link { justify-self: end }
