header { flex-wrap: nowrap; align-items: start }
.heading { --gap: 0.5rem }
.facts { display: flex; flex-wrap: wrap; gap: 0.2rem 1.2rem }
.facts span { display: inline-flex; align-items: center; gap: 0.35rem }
.back { display: flex; align-items: center; gap: 0.3rem; width: fit-content; font-size: 0.9rem; text-decoration: none }
