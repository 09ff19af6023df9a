.strip { position: relative; grid-column: 1; border-radius: 4px; background: var(--well); cursor: pointer; touch-action: pan-y; user-select: none; }
.strip div { position: absolute; inset-block: 0; }
.window, .ribbon { width: 100%; }
.window { contain: strict; }

/* Each verdict has its own pattern, like the map's marks, so that none needs its color. */
.strip .band { inset-block: 1.25rem 0.15rem; }
[data-tone="clean"] { background: var(--tone); }
[data-tone="whistle"] { background: radial-gradient(var(--tone) 1.5px, #0000 2.2px) 0 0 / 6px 6px; }
[data-tone="crunch"] {
  background:
    linear-gradient(45deg, #0000 42%, var(--tone) 46% 54%, #0000 58%) 0 0 / 8px 8px,
    linear-gradient(-45deg, #0000 42%, var(--tone) 46% 54%, #0000 58%) 0 0 / 8px 8px;
}
[data-tone="none"] { background: linear-gradient(var(--faint) 0 0) center / 100% 2px no-repeat; }

.bowed-note {
  container-type: inline-size;
  display: flex;
  box-shadow: inset 1px 0 #8a7a66;
  font-size: 0.75rem;
  line-height: 1.25rem;
  white-space: nowrap;
}
.bowed-note b { margin-inline: 0.2rem 0.1rem; }
.bowed-note small { margin-left: 0.2rem; color: var(--faint); font: inherit; }
@container (width < 6.2rem) { .bowed-note small { display: none; } }
@container (width < 2.3rem) { .way { display: none; } }
@container (width < 1.5rem) { .bowed-note b { display: none; } }

.run-out, .swatch.flag {
  width: 0.6rem;
  background: var(--ivory);
  clip-path: polygon(0 0, 100% 0, 100% 100%, 75% 100%, 75% 0.55rem);
}
.run-out { translate: -100%; }

.strip .picker { top: 1.1rem; width: 8px; border: 2px solid #fff; border-radius: 4px; outline: 1px solid #000; translate: -50%; }
.strip .playhead { inset-block: -0.15rem; width: 3px; background: #fff; outline: 1px solid #000; translate: -50%; }

.swatches { display: flex; flex-wrap: wrap; gap: 0 0.6rem; margin: 0; padding: 0; color: var(--faint); font-size: 0.8125rem; list-style: none; }
.swatches li { display: flex; align-items: center; gap: 0.25rem; margin: 0; }
.swatch { width: 12px; height: 12px; }
.swatch[data-tone="crunch"] { background-size: 100% 100%; }

@media (forced-colors: active) {
  .window { outline: 1px solid; }
  .bowed-note { border-left: 1px solid; }
  .band, .run-out, .swatch, .picker, .playhead { forced-color-adjust: none; }
  .strip .picker { border-color: Highlight; background: Canvas; outline-color: Canvas; }
  .strip .playhead { background: Highlight; outline-color: Canvas; }
}
