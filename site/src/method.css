.method { color: var(--faint) }

ul { display: grid; gap: 0.3rem; max-width: 52rem }
