.guests li { flex-wrap: nowrap }
.who { flex: 1; min-width: 0; overflow-wrap: anywhere }
.essential { flex: none; align-self: center }
.standing { row-gap: 0 }
.new-name { flex: 1 1 15rem }
.new-name input { width: 100% }
