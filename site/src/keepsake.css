.keepsake { display: flex; flex-wrap: wrap; gap: 0.75rem; align-items: start }

canvas {
  flex: 20 1 0;
  width: 0;
  min-width: min(20rem, 100%);
  aspect-ratio: 2;
  border-radius: 8px;
  background: #2b2323;
}

.buttons { flex: 1 1 9rem; display: grid; gap: 0.5rem }
