.gauges {
  display: grid;
  grid-template-columns: 1.4fr 1.1fr 1.1fr 0.9fr;
  gap: 0.5rem 1.5rem;
  padding: 0.5rem 1rem;
}
.gauge {
  display: grid;
  grid-template: 1.25rem 1.25rem / minmax(0, 1fr) auto;
  align-items: center;
  gap: 0.1rem 0.25rem;
  color: var(--faint);
  font-size: 0.8125rem;
  font-weight: 400;
  white-space: nowrap;
}
.gauge b { color: var(--ivory); font-variant-numeric: tabular-nums; }
.gauge small { margin-left: 0.2rem; font-size: 0.75rem; }
.gauge input, .bar { grid-column: 1 / -1; width: 100%; min-height: 0; margin: 0; }

.bar { height: 6px; border-radius: 3px; background: var(--line); }
.bar div { height: 100%; border-radius: inherit; background: var(--faint); }
.low b { color: var(--crunch); }
.low .bar div { background: var(--crunch); }

@media (width < 54rem) {
  .gauges { grid-template-columns: 1fr 1.2fr 1fr 1fr; column-gap: 1rem; }
  .gauge kbd, .gauge small { display: none; }
}
@media (width < 46rem) {
  .gauges { grid-template-columns: 1fr 1fr; row-gap: 0.1rem; padding-block: 0.3rem; }
}

@media (forced-colors: active) {
  .bar { forced-color-adjust: none; background: Canvas; outline: 1px solid CanvasText; }
  .low .bar div { background: Highlight; }
}
