.slow-motion h2 { white-space: nowrap; }

/* A label that needs two lines spills into the margins, so that it moves nothing. */
.subject { display: flex; align-items: center; align-self: center; height: 1em; line-height: 1; text-align: end; text-wrap: balance; }

svg { border-radius: 8px; background: var(--well); }
polyline { fill: none; stroke: var(--tone); stroke-linejoin: round; }
text { fill: var(--faint); font-size: 11px; }

.outline { stroke-width: 0.7; opacity: 0.16; }
.wire { stroke-width: 2.4; }
.still { stroke: #6b5f54; stroke-width: 2; }
.end { stroke: #cfa56b; stroke-width: 4; stroke-linecap: round; }
.finger { fill: var(--ivory); }
.hair { stroke: #5f574b; stroke-width: 4; }
.arrow { fill: #8d8371; }
.hold circle { fill: var(--tone); stroke-width: 2; }
.slipping circle { fill: var(--well); stroke: #fff; }
.slipping text { fill: #fff; font-weight: 700; }

@media (forced-colors: active) {
  .still, .hair { stroke: GrayText; }
  .end, .slipping circle { stroke: CanvasText; }
  .arrow, .slipping text { fill: CanvasText; }
}
