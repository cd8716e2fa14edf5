form { max-width: none }
.columns { --gap: 1rem }
.turnout { width: 7rem }
.guest-rows { display: grid; gap: 0.5rem; max-width: 30rem }
.guest-rows > div { display: flex; gap: 0.5rem }
.guest-rows input { flex: 1; min-width: 0 }
.guest-rows > button { justify-self: start }
