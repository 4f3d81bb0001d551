h2:focus { outline: none }

.stamp {
  padding: 0.25rem 0.6rem;
  border: 3px double;
  color: light-dark(#9a5b00, var(--signal));
  font: 700 0.8rem var(--font-time);
  letter-spacing: 0.06em;
  text-transform: uppercase;
  rotate: -2deg;
}

.stamp.complete { color: light-dark(#17693a, #7fd6a0) }

.statement { display: grid; gap: 0.4rem }
.statement, .log-line { padding: 1rem; border: 1px solid var(--rule); font: 0.88rem/1.45 var(--font-time); overflow-wrap: anywhere }
textarea { min-height: 2.6rem }

.set-aside { padding: 0.6rem 1rem; border-left: 4px solid var(--signal); background: var(--highlight) }
.set-aside p { flex: 1 1 16rem }
.set-aside button { border: 1px solid var(--muted-foreground) }

.delay-codes { display: grid; gap: 0.5rem; padding-top: 1rem; border-top: 1px solid var(--rule) }
.delay-codes h3 { font-size: 1rem }
.delay-codes button { min-height: 2.6rem; padding-inline: 1.1rem }

/* Spaces in a flight number show just as they're copied. */
.log-line { flex: 1 1 24rem; min-width: 0; padding-block: 0.6rem; white-space: pre-wrap }

/* These margins merge, so a run of blank lines can't fill a sheet. */
@media print {
  .statement { display: block }
  .statement p + p { margin-top: 0.4rem }
  .statement p:empty { margin-top: 0.8rem }
  .delay-codes { break-inside: avoid }
}
