.changed { flex-basis: 100%; align-items: center; justify-content: space-between }
.changed ul { max-height: 25dvh; overflow-y: auto; margin: 0; padding: 0; list-style: none }
.changed li { margin: 0 }
