.share { display: grid; grid-template-columns: 1fr 6.5rem; gap: 0 0.45rem }
input { min-width: 0; border: 2px solid #e4dcc8; font-size: 0.85rem; text-overflow: ellipsis }
p { grid-column: 1 / -1; margin: 0; color: #5d5a73; font-size: 0.85rem }
