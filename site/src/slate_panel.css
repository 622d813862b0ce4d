.slate { display: grid; grid-template-columns: minmax(0, 1fr); gap: 0.8rem; padding: 1rem }

header { display: flex; align-items: center; justify-content: space-between; gap: 0.5rem }

.to-mend { margin: 0; color: var(--alarm-text) }

.rule { font-weight: 600 }

/* These are the figures that tell them to move on. */
.rows :global(td.cue) { font-weight: 700 }

.facts { display: flex; flex-wrap: wrap; gap: 0.5rem 2rem }
.facts dd { font-weight: 600 }

.caveat { color: var(--faint) }
.caveat strong { color: var(--reserve) }
