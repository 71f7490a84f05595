.pair { flex: none; display: flex; gap: 0.15rem }

/* The two look at each other. */
.pair :global(.cameo:first-child) { scale: -1 1 }
