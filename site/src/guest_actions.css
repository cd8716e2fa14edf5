.link { font-size: 0.9rem; font-weight: 600 }
.links { gap: 0 1rem }
