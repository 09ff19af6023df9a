.panel > header { align-items: center; }
.note { min-width: 5.5rem; white-space: nowrap; }
.note small { color: var(--faint); font: 0.8125rem var(--font-sans); }
.hint { flex: 1; }
label { font-size: 0.8125rem; }

.board { padding-block: 0.25rem; border-radius: 8px; background: #0c0908; touch-action: none; user-select: none; }

/* Each string is a line through the middle of its row. */
.course {
  --wire: #574e46;
  display: grid;
  grid-template-columns: repeat(8, minmax(0, 1fr));
  background: linear-gradient(var(--wire), var(--wire)) center / 100% var(--gauge) no-repeat;
}
.course.bowed { --wire: #d9cfc0; }
[data-string="a"] { --gauge: 1px; }
[data-string="d"] { --gauge: 2px; }
[data-string="g"] { --gauge: 3px; }
[data-string="c"] { --gauge: 4px; }

.key { display: grid; place-content: center; height: 2rem; min-height: 0; padding: 0; border-radius: 0; background: none; cursor: pointer; }
.key:first-child { border-right: 5px solid #8a7a66; } /* This is the nut. */
.key span {
  display: flex;
  align-items: center;
  justify-content: space-between;
  width: 3.7rem;
  height: 1.7rem;
  padding-inline: 0.55rem 0.35rem;
  border: 1px solid var(--line);
  border-radius: 0.6rem;
  background: #211a15;
  font-size: 0.875rem;
}
.key small { width: 1.1rem; border-radius: 4px; background: #8883; color: inherit; font-size: 0.6875rem; line-height: 1.1rem; text-align: center; opacity: 0.85; }
.key:hover span { border-color: var(--faint); }
.key[aria-pressed="true"] span { border-color: var(--ivory); background: #54463a; }
.key.sounding span { background: var(--ivory); color: #1a1512; }
.key.wanted span { outline: 2px solid var(--clean); outline-offset: 1px; }

@media (width < 37rem) {
  .hint, .key small { display: none; }
  .key { height: 2.5rem; }
  .key span { justify-content: center; width: 2rem; height: 2rem; padding: 0; border-radius: 50%; }
}

@media (forced-colors: active) {
  .board { forced-color-adjust: none; background: Canvas; }
  .course { --wire: color-mix(in srgb, CanvasText 30%, Canvas); }
  .course.bowed { --wire: CanvasText; }
  .key { border: none; }
  .key:first-child { border-right-color: CanvasText; }
  .key span { background: Canvas; color: CanvasText; }
  .key small { background: none; opacity: 1; }
  .key[aria-pressed="true"] span { background: Canvas; box-shadow: inset 0 0 0 3px Highlight; }

  /* Highlight may be translucent, and the string would show through the letter. */
  .key.sounding span { background: linear-gradient(Highlight 0 0) Canvas; color: HighlightText; }
}
