@import "stet/look";

@palette { color: #a8502c; gray: warm }

:root {
  --font-heading: "Iowan Old Style", "Palatino Linotype", Palatino, Georgia, serif;
}

body {
  background: light-dark(#f8f3ea, #1c1816);
}

.studio {
  display: grid;
  grid-template: auto minmax(0, 1fr) / minmax(0, 1fr) 35rem;
  gap: 1rem 1.75rem;
  max-width: 100rem;
  height: 100dvh;
  min-height: 36rem;
  margin: 0 auto;
  padding: 1rem 1.5rem 1.25rem;
}

.studio > header {
  grid-column: 1 / -1;
  display: flex;
  flex-wrap: wrap;
  gap: 0.5rem 1rem;
  align-items: center;
  justify-content: space-between;
}

[role="menu"] [role="menuitem"] { white-space: normal; overflow-wrap: anywhere }

h1 {
  font-size: 1.9rem;
  font-weight: 500;
}

.display {
  display: grid;
  grid-template-rows: minmax(0, 1fr) auto;
  gap: 0.75rem;
}

.bench {
  display: grid;
  grid-template: auto minmax(0, 1fr) / minmax(0, 1fr);
}

.bench [role="tab"] { flex: 1 1 auto; min-width: min(4rem, 18%); justify-content: center }
.bench [role="tab"] span { overflow: hidden; text-overflow: ellipsis }

/* The side padding leaves room for focus rings. */
.bench [role="tabpanel"] { overflow-y: auto; margin: 0 -0.4rem; padding: 1rem 0.4rem 0.25rem }

.sections { display: grid; grid-template-columns: minmax(0, 1fr); gap: 1.6rem }
.sections section { display: grid; grid-template-columns: minmax(0, 1fr); gap: 0.5rem }
.sections p { margin: 0 }

h2 {
  margin-bottom: 0.2rem;
  color: var(--primary-text);
  font-size: 1.1rem;
  font-weight: 600;
  letter-spacing: 0;
}

@media (max-width: 62rem) {
  .studio {
    grid-template: none / minmax(0, 1fr);
    height: auto;
    padding: 0.75rem;
  }

  .display {
    grid-template-rows: clamp(26rem, 125vw, 70vh) auto;
  }

  /* The page scrolls in the panel's place, and the silhouette stays beside its dials. */
  .bench [role="tabpanel"] { overflow: visible }
}

.printout { display: none }

@page a4 { size: A4; margin: 0 }
@page letter { size: letter; margin: 0 }

@media print {
  body { background: none }
  .studio:has(.printout) { display: block; height: auto; min-height: 0; margin: 0; padding: 0 }
  .studio:has(.printout) > :not(.printout) { display: none }
  .printout { display: block }
  .printout.a4 { page: a4 }
  .printout.letter { page: letter }
  .printout svg { max-width: none; break-inside: avoid }
}
