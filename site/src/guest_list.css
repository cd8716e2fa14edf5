.guests li { flex-wrap: nowrap }
.who { flex: 1; min-width: 0; overflow-wrap: anywhere }
.essential { flex: none; align-self: center }
