.kept { display: grid; grid-template-columns: minmax(0, 1fr) 2.75rem }
.open { padding-block: 0.25rem }
.remove { justify-content: center }

.pair { flex: none; display: flex; gap: 0.15rem }

/* The two look at each other. */
.pair :global(.cameo:first-child) { scale: -1 1 }
