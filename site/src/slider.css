.slider {
  display: grid;
  grid-template-columns: var(--label-width, 9rem) minmax(0, 1fr) var(--reading-width, 4.25rem);
  gap: 0.5rem;
  align-items: center;
  font-weight: 400;
}

.slider > * { grid-column: auto }

.slider > input { width: 100%; min-width: 0; max-width: none; height: 1.7rem; min-height: 0 }

.reading { text-align: end; font-variant-numeric: tabular-nums }

@media (max-width: 34rem) {
  .slider { grid-template-columns: 1fr auto; gap: 0 }
  .slider > input { grid-area: 2 / 1 / 3 / 3 }
}
