.choices { display: grid; grid-template-columns: repeat(auto-fill, minmax(min(17rem, 100%), 1fr)); gap: 0.5rem }

.choice {
  display: flex;
  gap: 0.7rem;
  align-items: center;
  min-height: 2.75rem;
  padding: 0.4rem 0.8rem;
  border: 1px solid var(--rule);
  font-size: 1rem;
  font-weight: 400;
  cursor: pointer;
}

.choice:hover { border-color: var(--foreground) }
.choice:has(:checked) { border-color: var(--foreground); background: var(--highlight); box-shadow: inset 0 0 0 1px var(--foreground) }
.choice input { flex: none; margin: 0 }
.choice .code { margin-left: auto }

.link { justify-self: start }
