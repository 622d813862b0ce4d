.field { min-width: 0; gap: 0.15rem; margin: 0 }

.name, .unit { color: var(--faint); font-size: 0.8rem; font-weight: 400; white-space: nowrap }

.input { width: 100%; min-width: 0; background: var(--deep) }

input { width: 100%; min-width: 0; font-weight: 600 }
