mark { padding: 0.1em 0.3em; background: var(--signal); color: var(--night); font-weight: 700; white-space: nowrap }
