.map { flex: 1; align-content: space-between; }
svg { overflow: visible; }
text { fill: var(--faint); font-size: 11px; text-anchor: middle; }
.end { text-anchor: end; }
.pace { fill: var(--ivory); font-size: 12px; font-weight: 600; }
.ground { fill: var(--well); }
.grid { stroke: #261d17; }
.cursor { fill: none; stroke: #fff; stroke-width: 1.5; }
.sight { fill: none; stroke: #fff; stroke-width: 2; filter: drop-shadow(0 0 1px #000); }

.mark { fill: none; stroke: var(--tone); stroke-width: 1.4; stroke-linecap: round; }
.mark rect { fill: var(--tone); stroke: none; animation: kindle 600ms; }
@keyframes kindle { from { fill: #fff; } }

footer { display: flex; align-items: center; gap: 1rem; }
footer button { margin-left: auto; }
.legend::before { margin-right: 0.3rem; color: var(--tone); }
.legend[data-tone="clean"]::before { content: "■"; }
.legend[data-tone="whistle"]::before { content: "○"; }
.legend[data-tone="crunch"]::before { content: "×"; }

@media (forced-colors: active) {
  .ground { stroke: CanvasText; }
  .grid { stroke: CanvasText; opacity: 0.25; }
  .cursor, .sight { stroke: Highlight; filter: none; }
  .mark rect { animation: none; }
}
