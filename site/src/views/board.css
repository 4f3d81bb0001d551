.board { display: grid; gap: 2rem 4rem; align-items: start; padding-top: clamp(0rem, 2vw, 1.5rem) }
@media (min-width: 56rem) { .board { grid-template-columns: 5fr 6fr } }

.intro { display: grid; gap: 1.25rem }
h1 { font-size: clamp(2rem, 4.4vw, 3.25rem); line-height: 1.05; letter-spacing: -0.03em }
.intro > p { font-size: 1.2rem }
ol { display: grid; gap: 0.4rem; margin: 0; padding-left: 1.5rem }
ol li::marker { font-weight: 700 }

ul { margin: 0; padding: 0; list-style: none }

.flight {
  position: relative;
  display: grid;
  grid-template-columns: auto minmax(0, 1fr) auto;
  gap: 1rem;
  align-items: center;
  padding: 1rem 1.25rem;
  overflow-wrap: anywhere;
}

.flight + .flight { border-top: 1px solid var(--rule) }
.flight:hover { background: var(--highlight) }
.flight p { font-size: 0.92rem; white-space: normal }
.flight .time { padding: 0.3rem 0.55rem; background: var(--night); color: var(--signal); font-size: 1.15rem }
.flight a { color: inherit; font-size: 1.1rem; font-weight: 700; text-decoration: none }

/* The link covers its whole row. */
.flight a::after { content: ""; position: absolute; inset: 0 }

footer { padding: 0.8rem 1.25rem; border-top: 1px solid var(--rule) }
