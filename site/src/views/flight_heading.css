header { display: flex; flex-wrap: wrap; gap: 0.3rem 1rem; align-items: baseline }
h1 { font-size: 1.6rem; overflow-wrap: anywhere }
p { flex-grow: 1 }
.ghost { border: 1px solid var(--rule) }
