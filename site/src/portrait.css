.portrait { position: sticky; top: 0; display: grid; gap: 0.4rem; text-align: center }

canvas {
  width: 100%;
  min-width: 0;
  aspect-ratio: 600 / 1060;
  border-radius: 10px;
  background: #eadcc6;
  touch-action: none;
}

canvas.gripping { cursor: grab }
