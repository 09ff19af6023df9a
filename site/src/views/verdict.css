.verdict {
  border-color: color-mix(in srgb, var(--tone) 45%, transparent);
  background: color-mix(in srgb, var(--tone) 7%, var(--panel));
  transition: border-color 150ms, background-color 150ms;
}
.verdict header { align-items: center; }
.verdict .headline { color: var(--tone); font-size: 2rem; line-height: 1.1; white-space: nowrap; }

.rate { display: flex; align-items: center; gap: 0.5rem; }
.rate strong { color: var(--tone); font-size: 1.75rem; font-variant-numeric: tabular-nums; }
.rate span { width: 3.4rem; font-size: 0.75rem; line-height: 1.15; }
.advice strong { color: var(--ivory); }

.vibration { fill: var(--well); }
.slip { fill: var(--tone); }
text { fill: var(--faint); stroke: var(--well); stroke-width: 8; paint-order: stroke; font-size: 12px; text-anchor: middle; }

/* A phone has to show this along with the cello and the fingerboard. */
@media (width < 37rem) {
  .panel.verdict { padding-block: 0.35rem; }
  .verdict .headline, .rate strong { font-size: 1.4rem; line-height: 1.1; }
  .rate span { width: auto; }
}

@media (forced-colors: active) {
  .vibration { stroke: GrayText; }
}
