.slices-panel {
  display: grid;
  grid-template-columns: repeat(auto-fit, minmax(max(15rem, 40%), 1fr));
  gap: 1.25rem;
  align-items: start;
}

.sliders { grid-column: 1 / -1; display: grid; gap: 0.4rem }

.preview {
  display: grid;
  grid-template-columns: auto 1fr auto;
  gap: 0.4rem;
  align-items: center;
  text-align: center;
}

.paper { grid-column: 1 / -1 }
.paper :global(.zoomable-frame) { border-radius: 3px; box-shadow: 0 1px 6px rgb(0 0 0 / 0.25) }

/* The buttons go under the sheet, and not in its corner. */
.paper :global(.zoomable-buttons) { position: static; justify-content: center; margin-top: 0.6rem }

section > button, .segmented { width: 100% }
.segmented button { flex: 1 }

ol { display: grid; gap: 0.4rem; margin: 0; padding-inline-start: 1.2rem }
