ol { display: grid; gap: 0.4rem; margin: 0; padding: 0.9rem 1.25rem; background: var(--highlight); font-size: 0.88rem; line-height: 1.35 }
li { display: grid; grid-template-columns: auto 1fr; gap: 0.8rem; align-items: baseline }
