.stage {
  display: block;
  width: 100%;
  background: radial-gradient(ellipse at center, #2e1d12, #120c08 75%);
  cursor: grab;
  touch-action: none;
  user-select: none;
}
.stage:active { cursor: grabbing; }

.wire { fill: none; stroke: #a9a196; }
.blur { fill: var(--tone); opacity: 0.45; }
.letter { cursor: pointer; }
.string circle { fill: #1a1512; stroke: #5b5048; }
.string text { fill: #b9aea3; font-size: 14px; font-weight: 600; text-anchor: middle; }
.bowed .wire { stroke: #fffaf0; }
.bowed circle { fill: var(--ivory); stroke: none; }
.bowed text { fill: #1a1512; }

.glow { fill: var(--tone); fill-opacity: 0.4; stroke: var(--tone); stroke-width: 2; }
.glow, .blur { transition: fill 120ms, stroke 120ms, opacity 120ms; }
.lifted .glow { opacity: 0; }
.lifted .bow { --bow-height: 16px; }

.cue, .invitation, .playback-sign { font-size: 18px; font-weight: 600; text-anchor: middle; pointer-events: none; }
.cue rect { fill: var(--tone); }
.playback-sign rect { fill: var(--ivory); }
.cue text, .playback-sign text { fill: #1a1512; }
.invitation rect { fill: #120d0ae6; stroke: var(--clean); }
.invitation text { fill: var(--ivory); }
.for-touch { display: none; }
@media (pointer: coarse) {
  .for-touch { display: inline; }
  .for-mouse { display: none; }
}

/* A phone crops the cello's sides, and so gives its whole width to the length of the hair. */
@media (width < 37rem) {
  .stage { width: 150%; max-width: none; margin-left: -25%; }
}
