@import "stet/look";

@palette { color: #e9b04e; gray: warm }

:root {
  --font-size: 0.9rem;
  --spacing: 0.25rem;
  --gutter: 0.5rem;
  --font-heading: "Iowan Old Style", "Palatino Linotype", Palatino, Georgia, serif;
  --ivory: #f6ecda;
  --faint: #b3a594;
  --panel: #1e1712;
  --well: #130e0b;
  --line: #382c23;
  --clean: #ffcb5c;
  --whistle: #7fcdf2;
  --crunch: #ff7a70;
  --tone: #cdbfad;
}

[data-tone="clean"] { --tone: var(--clean); }
[data-tone="whistle"] { --tone: var(--whistle); }
[data-tone="crunch"] { --tone: var(--crunch); }

html, body, .studio { background: #120d0a; }
h1, h2, p { margin: 0; }
h1, h2 { font-family: var(--font-heading); }

.studio {
  display: grid;
  grid-template-columns: minmax(0, 1fr) 25rem;
  gap: var(--gutter);
  max-width: 78.5rem;
  margin-inline: auto;
  padding: var(--gutter) 1rem;
  color: var(--ivory);
}

.masthead { display: flex; grid-column: 1 / -1; align-items: center; gap: 0.25rem 1rem; }
.masthead h1 { font-size: 1.6rem; font-weight: 500; white-space: nowrap; }
.masthead p { flex: 1; color: var(--faint); }

.instrument, .findings { display: flex; flex-direction: column; gap: var(--gutter); }

.panel, .bowing { border: 1px solid var(--line); border-radius: 12px; background: var(--panel); }
.bowing { overflow: hidden; }

.panel { display: grid; grid-template-columns: minmax(0, 1fr); gap: var(--gutter); padding: 0.55rem 1rem; }
.panel > header { display: flex; align-items: baseline; justify-content: space-between; gap: 0.75rem; }
.panel h2 { font-size: 1.1rem; font-weight: 500; }
.panel p { color: var(--faint); font-size: 0.875rem; }

kbd { margin-inline: 1px; padding: 0 0.3em; font: inherit; font-size: 0.75rem; }
.panel svg[role="img"] { display: block; width: 100%; }

/* The whole page is scaled to the window, since nobody can scroll with both hands on a cello. */
@media (width >= 62rem) {
  :root { font-size: clamp(0.75rem, min(100dvh / 54, 100vw / 80), 1.5rem); }
}

@media (width < 62rem) {
  .studio { grid-template-columns: minmax(0, 1fr); }
}

@media (46rem <= width < 62rem) {
  .findings { display: grid; grid-template-columns: 1fr 1fr; }
  .findings > :last-child { grid-area: 1 / 2 / span 2; }
}

@media (width < 46rem) {
  :root { --gutter: 0.25rem; }
  .studio { padding-inline: 0.5rem; }
  .masthead { gap: 0; }
  .masthead h1 { flex: 1; }
  .masthead p { display: none; }

  /* The take comes between the verdict and the map, which it points at. */
  .findings { display: contents; }
  .findings > .map { order: 1; }
  .findings > .slow-motion { order: 2; }
}

/* A high-contrast theme wipes out backgrounds and shadows, and leaves a drawing's colors alone. So
   these become the theme's own, for all but the cello, which is a picture on its own dark ground.
   Each view's sheet then keeps the marks that it paints as backgrounds. */
@media (forced-colors: active) {
  .panel, .gauges {
    --ivory: CanvasText;
    --faint: CanvasText;
    --well: Canvas;
    --line: CanvasText;
    --clean: CanvasText;
    --whistle: CanvasText;
    --crunch: CanvasText;
    --tone: CanvasText;
  }
  button.primary { border-color: Highlight; border-width: 2px; }
}
