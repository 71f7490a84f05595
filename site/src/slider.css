.slider {
  display: grid;
  grid-template-columns: var(--label-width, 9rem) minmax(0, 1fr) var(--reading-width, 4.25rem);
  gap: 0.5rem;
  align-items: center;
  font-weight: 400;
}

input { width: 100%; min-width: 0; max-width: none }

.reading { text-align: end; font-variant-numeric: tabular-nums }
