.stage {
  position: relative;
  min-height: 0;
  overflow: hidden;
  border-radius: 14px;
  background: #171314;
}

canvas {
  position: absolute;
  width: 100%;
  height: 100%;
  cursor: ew-resize;
  touch-action: pan-y;
}

.bar {
  position: absolute;
  inset-inline: 0.9rem;
  display: flex;
  gap: 0.5rem;
  align-items: center;
  color: #f3e7d7;
}

/* The names share what room the last button leaves, and a short one gives up none to a long one. */
.views {
  top: 0.9rem;
  display: grid;
  grid-template-columns: repeat(2, minmax(0, max-content)) minmax(max-content, 1fr);
}

.turning { bottom: 0.9rem; gap: 0.9rem }

.bar button {
  display: flex;
  gap: 0.4rem;
  align-items: center;
  justify-content: center;
  min-width: 0;
  padding: 0.35rem 0.8rem;
  border: 1px solid rgb(243 231 215 / 0.25);
  border-radius: 2rem;
  background: rgb(23 19 20 / 0.6);
  white-space: nowrap;
}

.bar button span { overflow: hidden; text-overflow: ellipsis }
.bar button:hover { border-color: #e8b84f }
.bar button[aria-pressed="true"] { background: #f3e7d7; color: #2a1f1a }
.bar .end { margin-inline-start: auto }
.turning button { flex: 0 0 5.6rem }

/* The slider overhangs by half its thumb at each end, so that the thumb lands on the marks. */
.angle { position: relative; flex: 1; display: flex; align-items: center; margin-inline: 0.5rem }
.angle :global(input) { position: relative; flex: 1; min-width: 0; max-width: none; margin-inline: -0.5rem }
.mark { position: absolute; width: 2px; height: 0.9rem; background: #e8b84f }
.degrees { width: 2.3rem; text-align: end; font-variant-numeric: tabular-nums }
