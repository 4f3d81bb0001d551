@import "stet/look";

@palette { color: #1d3557; gray: warm; buttons: ink }

:root {
  --radius: 2px;
  --font-size: 16px;
  --font-sans: "Helvetica Neue", Helvetica, Arial, sans-serif;
  --font-time: ui-monospace, Menlo, Consolas, "Liberation Mono", monospace;
  --desk: light-dark(#f3f1ea, #151412);
  --paper: light-dark(#fff, #211f1b);
  --rule: light-dark(#d3cfc3, #44413a);
  --highlight: light-dark(#fff9dd, #2c2a1d);
  --alarm: light-dark(#fde7e5, #3d1a17);
  --night: #16191f;
  --signal: #ffd21f;
  --gutter: max(1rem, (100% - 72rem) / 2);
}

html, body { background: var(--desk) }
h1, h2, h3, p { margin: 0 }
h1, h2 { font-weight: 700 }
main { display: grid; grid-template-columns: minmax(0, 1fr); gap: 1.25rem; padding: 1.25rem var(--gutter) 4rem }

.masthead {
  display: flex;
  justify-content: space-between;
  align-items: center;
  padding: 0.75rem var(--gutter);
  border-bottom: 4px solid var(--signal);
  background: var(--night);
  color: #fff;
}

.masthead a { display: flex; gap: 0.6rem; align-items: center; color: inherit; font-size: 1.15rem; font-weight: 700; text-decoration: none }
.masthead a:focus-visible { outline-color: var(--signal) }
.masthead svg { color: var(--signal) }
.masthead > span { font: 0.8rem var(--font-time); letter-spacing: 0.06em; text-transform: uppercase }

/* Each part of the form is a ruled box with a caption, as it would be on paper. */
.sheet { --background: var(--paper); display: block; max-width: none; border: 1px solid var(--rule); border-top: 2px solid var(--foreground); background: var(--paper) }
.sheet-body { display: grid; grid-template-columns: minmax(0, 1fr); gap: 1rem; padding: 1.25rem }
.sheet-body h2 { font-size: clamp(1.4rem, 3vw, 1.8rem); line-height: 1.15; letter-spacing: -0.02em }
.sheet-body > .row > button { min-height: 2.6rem; padding-inline: 1.1rem }

.caption {
  padding: 0.55rem 1.25rem;
  border-bottom: 1px solid var(--rule);
  font-size: 0.75rem;
  font-weight: 700;
  line-height: 1.4;
  letter-spacing: 0.09em;
  text-transform: uppercase;
}

/* This keeps a question clear of the bar, which stays at the top of the window. */
#question { scroll-margin-top: 12rem }
.unsaved ~ * #question { scroll-margin-top: 17rem }

.time { font-family: var(--font-time); font-weight: 700 }
.problem { padding-left: 0.75rem; border-left: 4px solid; color: light-dark(#b3261e, #ff9c94); font-weight: 700 }
.unsaved { position: sticky; top: 0; z-index: 3; padding: 0.5rem 0.75rem; background: var(--alarm); font-size: 0.92rem; line-height: 1.3 }
.code { flex: none; padding: 0.15rem 0.35rem; background: var(--category); color: #fff; font: 700 0.8rem var(--font-time) }

.category-inbound { --category: #24579b }
.category-passengers { --category: #a8356b }
.category-ramp { --category: #b2500f }
.category-cabin { --category: #0f766e }
.category-fuel { --category: #6b44ad }
.category-technical { --category: #b02a2a }
.category-operations { --category: #4c7318 }
.category-airport { --category: #7a5a36 }
.category-other { --category: #5b6270 }

.unexplained { background: repeating-linear-gradient(135deg, var(--signal) 0 8px, #d9a800 8px 12px) }

/* Whatever can run on to another sheet is laid out as plain blocks, since a grid's rows can end up on top of each other there. */
@media print {
  :root { --desk: #fff; print-color-adjust: exact }
  .screen-only { display: none !important }
  main, .sheet-body { display: block }
  main { padding-block: 0 }
  main > * { margin-top: 1.25rem }
  .sheet-body > * + * { margin-top: 1rem }
  .caption { break-after: avoid }
}
