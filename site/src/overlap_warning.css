.overlaps { display: grid; gap: 0.5rem }
.overlaps ul { margin: 0; overflow-wrap: anywhere }
