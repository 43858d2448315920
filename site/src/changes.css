.changes { grid-template-columns: minmax(0, 1fr); overflow-wrap: anywhere }
.full-text p { font-size: 1.0625rem; line-height: 1.6 }
