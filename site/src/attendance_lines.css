.attendance { margin: 0; overflow-wrap: anywhere }
.left-out { font-weight: 600 }
