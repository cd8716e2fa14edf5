.effects { margin: 0; overflow-wrap: anywhere }
.choice { min-width: 0; white-space: normal; overflow-wrap: anywhere }
