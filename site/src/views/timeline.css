.timeline { --names: 9rem; --actual: light-dark(#c5c8ce, #565b64); padding: 0.9rem 1.25rem }

.ticks { position: relative; height: 1.4rem; margin-left: var(--names); color: var(--muted-foreground); font: 0.75rem var(--font-time) }
.ticks span { position: absolute; translate: -50% }

.lane { display: grid; grid-template-columns: var(--names) 1fr; align-items: center; border-top: 1px solid var(--rule) }
.lane p { display: grid; font-size: 0.88rem; line-height: 1.25 }
.lane small { color: var(--muted-foreground); font: 0.75rem var(--font-time) }

.track { position: relative; height: 2.9rem }
.track > * { position: absolute }
.gridline { inset-block: 0; border-left: 1px dotted var(--rule) }

.planned { top: 0.5rem; height: 0.4rem; border: 1px solid var(--muted-foreground) }
.actual, .loss { top: 1.15rem; height: 1.3rem }
.actual { background: var(--actual) }
.planned.moment { min-width: 0.4rem; translate: -50%; rotate: 45deg }
.actual.moment { z-index: 1; min-width: 3px; background: var(--foreground); scale: 1 1.3 }

/* A stop's sides reach up through the job's row, and lie outside the break so that a short one shows. */
.stop {
  z-index: 1;
  top: -1.95rem;
  bottom: 0.8rem;
  box-sizing: content-box;
  min-width: 2px;
  margin-left: -1px;
  border: solid var(--foreground);
  border-width: 0 1px 1px;
  pointer-events: none;
}

.stop ~ .loss { top: calc(0.8rem - 1px) }
.lane .awaited { font-size: 0.78rem; line-height: 1.15 }

.loss { display: flex; flex-wrap: wrap; justify-content: center; overflow: hidden; color: var(--night); font-size: 0.78rem; font-weight: 700; line-height: 1.3rem }

/* This makes a number that doesn't fit wrap out of sight, since half of one would be misread. */
.loss::before { content: ""; height: 100% }
.loss:not(.unexplained) { background: var(--category); color: #fff }

.legend { display: flex; flex-wrap: wrap; gap: 0.2rem 1.1rem; padding-top: 0.7rem; border-top: 1px solid var(--rule); color: var(--muted-foreground); font-size: 0.78rem }
.legend span { display: flex; gap: 0.4rem; align-items: center }
.legend i { width: 1.3rem }
.legend i:not(.planned) { height: 0.75rem }
.any-cause { background: linear-gradient(90deg, #24579b 33%, #0f766e 0 67%, #b2500f 0) }

@media (max-width: 36rem) {
  .ticks { margin-left: 0 }
  .lane { grid-template-columns: 1fr }
  .lane p { display: block; padding-top: 0.4rem }
  .lane .awaited { order: 1; padding-block: 0 0.5rem }
}
