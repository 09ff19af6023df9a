.panel.review { grid-column: 1 / -1; grid-template: 1.9rem 2.9rem / minmax(0, 1fr) 23rem; gap: 0.25rem 1.5rem; }
.panel.review > header { align-items: center; justify-content: start; }
h2, .duration { white-space: nowrap; }
header button { min-width: 8rem; margin-left: auto; }
.duration { font-variant-numeric: tabular-nums; }
.review .summary { flex: 1; color: var(--tone); line-height: 1.15; }
.summary strong { color: var(--ivory); }
.promise { display: grid; grid-column: 1; place-content: center; padding-inline: 0.5rem; border-radius: 6px; background: var(--well); text-align: center; }
.closer { display: grid; grid-area: 1 / 2 / span 2; align-content: center; gap: 0.15rem; }
.picked { display: grid; grid-template-columns: minmax(0, 1fr) auto; align-items: center; }
.picked p { color: var(--ivory); line-height: 1.3; }
.picked strong { color: var(--tone); }
.picked button { grid-area: 1 / 2 / span 2; }
.review:not(:has(:global(.strip:focus))) .strip-keys { display: none; }
.review { outline: none; }

@media (width < 62rem) {
  .closer { grid-area: auto; }
  .panel.review { grid-template: auto 3.2rem / minmax(0, 1fr); gap: 0.5rem; }
  .panel.review > header { flex-wrap: wrap; row-gap: 0.25rem; }
  .review .summary { flex-basis: 100%; order: 1; }
}
