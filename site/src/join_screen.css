.invitation { width: 100%; max-width: 32rem; margin: 2rem auto; padding: 2.5rem 1.5rem; text-align: center }
.invitation > * { place-self: center }
.seal { color: var(--primary-text); font-size: 2.2rem; line-height: 1 }
