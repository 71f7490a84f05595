.glazes { display: flex; gap: 0.5rem }

.swatch {
  flex: 1;
  display: grid;
  gap: 0.45rem;
  justify-content: center;
  justify-items: center;
  padding: 0.35rem 0 0;
}

.swatch svg {
  width: 3rem;
  height: 3rem;
  border-radius: 50%;
  box-shadow: 0 1px 3px rgb(0 0 0 / 0.35);
}

.swatch[aria-pressed="true"] svg { outline: 2px solid var(--primary-text); outline-offset: 3px }
