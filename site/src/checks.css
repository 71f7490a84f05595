/* The least height keeps the picture above from jumping when a report gets longer. */
.checks { display: grid; grid-template-columns: 1.15fr 1fr; gap: 0.75rem; min-height: 4.7rem }

.check {
  display: grid;
  grid-template: auto 1fr / auto minmax(0, 1fr);
  column-gap: 0.6rem;
}

.sign {
  grid-row: 1 / 3;
  display: grid;
  place-items: center;
  width: 2rem;
  height: 2rem;
  margin-top: 0.2rem;
  border-radius: 50%;
  background: light-dark(#d9e8d5, #253827);
  color: light-dark(#27602f, #9fd6a4);
}

.mended .sign { background: light-dark(#f6dfae, #4a3713); color: light-dark(#7a4d00, #f3c96b) }

p { font-size: 0.82rem; line-height: 1.35; overflow-wrap: anywhere }
