.account { display: grid; grid-template-columns: minmax(0, 1fr); gap: 0.3rem; margin-block: -0.6rem; padding-block: 0.3rem 0.6rem; background: var(--desk) }
@media screen and (min-height: 36rem) { .account { position: sticky; top: 0; z-index: 2 } }

/* The warning that nothing is being saved takes its place at the top of the window. */
:global(.unsaved) ~ .account { position: static }
@media print { .account { margin-top: 0.35rem } }

.figures { display: flex; flex-wrap: wrap; gap: 0 clamp(0.35rem, 1.5vw, 0.8rem); align-items: baseline; align-content: end; min-height: 2.25rem; font-size: clamp(0.85rem, 3.6vw, 1rem) }
.figures b { font-size: 1.5em; font-weight: 700; font-variant-numeric: tabular-nums }

/* The latest loss comes first, so the bar fills from the right. */
.bar { position: relative; display: flex; flex-direction: row-reverse; height: 2.6rem; border: 2px solid var(--foreground); background: var(--paper) }
.remainder { position: absolute; inset: 0 auto 0 0 }
@media (prefers-reduced-motion: no-preference) { .remainder { transition: width 0.6s ease-out } }

/* A name or a number that doesn't fit wraps out of sight. */
.segment {
  display: flex;
  flex-wrap: wrap;
  justify-content: center;
  overflow: hidden;
  background: var(--category);
  box-shadow: inset 1px 0 var(--paper);
  color: #fff;
  font-size: 0.85rem;
  line-height: 2.4rem;
  white-space: nowrap;
}

.segment::before { content: ""; height: 100% }
.segment span { margin-left: 0.3rem }
