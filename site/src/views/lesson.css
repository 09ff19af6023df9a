.panel.lesson { gap: 0.2rem; padding-block: 0.55rem; }
.lesson.done { border-color: var(--clean); }
.panel > header { align-items: center; }
h2 { white-space: nowrap; }

nav { display: flex; gap: 0.3rem; margin-left: auto; }
.step {
  display: grid;
  place-content: center;
  width: 1.6rem;
  height: 1.6rem;
  min-height: 0;
  padding: 0;
  border: 1px solid var(--line);
  border-radius: 50%;
  color: var(--faint);
  font-size: 0.75rem;
}
.step[aria-pressed="true"] { border: 2px solid var(--ivory); color: var(--ivory); }
.step.passed { background: #57421a; color: var(--clean); }

/* The height is fixed, so that the cello doesn't move under the bow when a lesson is passed. */
.task { display: flex; align-items: center; gap: 0.25rem 0.75rem; height: 2.3rem; }
.task p { flex: 1; color: var(--ivory); font-size: 0.875rem; line-height: 1.25; }
.done .task p { color: var(--clean); }
progress { width: 16.8rem; margin: 0; }

.tune { display: flex; gap: 0.2rem; margin: 0; padding: 0; list-style: none; }
.tune li {
  display: grid;
  width: 1.9rem;
  min-width: 0;
  margin: 0;
  padding-block: 0.1rem;
  border: 1px solid var(--line);
  border-radius: 6px;
  font-size: 0.8125rem;
  line-height: 1.15;
  justify-items: center;
}
.tune small { width: 1rem; border-radius: 3px; background: #8883; color: inherit; font-size: 0.6875rem; line-height: inherit; text-align: center; }
.tune .played { border-color: transparent; background: #57421a; color: var(--clean); }
.tune .next { border-color: var(--clean); box-shadow: 0 0 0 1px var(--clean); }

@media (width < 46rem) {
  .panel > header { flex-wrap: wrap; gap: 0.4rem; }
  nav { order: -1; justify-content: space-between; width: 100%; }
  .task { flex-wrap: wrap; align-content: space-between; height: 4rem; }
  .task p { flex-basis: 100%; }
  .tune, progress { gap: 1px; width: 100%; }
  .tune small { display: none; }
}

@media (forced-colors: active) {
  .lesson.done { outline: 2px solid Highlight; }
  .step[aria-pressed="true"] { border-color: Highlight; background: Highlight; color: HighlightText; }
  progress { forced-color-adjust: none; appearance: none; height: 6px; background: Canvas; outline: 1px solid CanvasText; }
  progress::-webkit-progress-value { background: CanvasText; }
  progress::-moz-progress-bar { background: CanvasText; }
  .tune .played { forced-color-adjust: none; background: CanvasText; color: Canvas; }
  .tune .next { outline: 2px solid Highlight; }
}
