.field { min-width: 0; gap: 0.15rem; margin: 0 }

.name, .unit { color: var(--faint); font-size: 0.8rem; font-weight: 400; white-space: nowrap }

.input { width: 100%; min-width: 0; background: var(--deep) }

input { width: 100%; min-width: 0; font-weight: 600 }

/* A narrow field has no room for both its number and the browser's arrows. */
@media (width < 30rem) {
  input::-webkit-inner-spin-button { display: none }
}
