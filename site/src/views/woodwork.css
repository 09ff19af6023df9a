.grain { stroke: #2a0e03; stroke-opacity: 0.13; }
.rim { fill: none; stroke: #a55a25; stroke-width: 4; stroke-linejoin: round; }
.purfling { fill: none; stroke: #240c03; stroke-width: 2; opacity: 0.7; }
.f-hole { fill: #130702; }
.shadow { fill: #000; opacity: 0.3; }
.ebony { fill: #14100e; stroke: #3b322c; }
.maple { fill: #cfa56b; }
.maple-edge { fill: none; stroke: #f3dbaf; stroke-width: 5; stroke-linecap: round; }

.bow-shadow {
  stroke: #000;
  stroke-width: 9;
  stroke-linecap: round;
  opacity: 0.3;
  translate: 0 var(--bow-height, 5px);
  transition: translate 100ms;
}
.hair { stroke: #f7edd6; stroke-width: 5; }
.stick { fill: none; stroke: #421409; stroke-width: 8; stroke-linecap: round; }
.shine { fill: none; stroke: #d58652; stroke-width: 1.6; }
.head { fill: #6b2712; }
.winding { stroke: #cfd2d4; stroke-width: 9; stroke-dasharray: 1.6 0.8; }
.leather { stroke: #241c18; stroke-width: 11; }
.silver { fill: #dfe3e6; }
