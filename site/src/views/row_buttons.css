.row-buttons { display: inline-flex; gap: 0.25rem }
.row-buttons button { margin: 0 }
