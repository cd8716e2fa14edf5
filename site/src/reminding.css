.link { font-size: 0.9rem; font-weight: 600 }
.outcome { flex-basis: 14rem; margin: 0 }
