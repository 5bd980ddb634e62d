.figures, .moving, .clashes { margin: 0; overflow-wrap: anywhere }

/* A long list scrolls, so that the choice and its warning stay in sight. */
.moving { max-height: 35dvh; overflow-y: auto }
.moving:not(:has(li)) { display: none }
.moving .number { flex: none }
