.face-panel {
  display: grid;
  grid-template-columns: minmax(0, 1fr) minmax(0, 1fr);
  gap: 1rem 1.25rem;
  align-items: start;
}

.start {
  grid-column: 1 / -1;
  display: flex;
  flex-wrap: wrap;
  gap: 0.75rem 1.25rem;
  align-items: end;
}

.start > * { flex: 1 1 15rem }

.presets { display: flex; gap: 0.3rem }

.preset {
  flex: 1;
  display: grid;
  gap: 0.1rem;
  justify-items: center;
  justify-content: center;
  padding: 0;
  font-size: 0.75rem;
}

.preset:hover :global(.cameo) { background: #f3cf9c }
.preset[aria-pressed="true"] :global(.cameo) { background: #a8502c; fill: #faeedc }

.dials {
  display: grid;
  gap: 0.7rem;
  --label-width: 5.5rem;
  --reading-width: 1.7rem;
}

@media (max-width: 34rem) {
  .face-panel { grid-template-columns: minmax(0, 1fr) minmax(0, 1.15fr); column-gap: 0.75rem }
}
