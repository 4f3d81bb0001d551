.time-field { display: flex; flex-wrap: wrap; gap: 0.5rem 1rem; align-items: end }
.time-field input { width: 9rem; height: 3.5rem; border-width: 2px; font-size: 2rem; text-align: center }
output { padding-bottom: 1rem; font-weight: 700 }

.link { justify-self: start }
