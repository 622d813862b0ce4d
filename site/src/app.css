.page {
  max-width: 86rem;
  margin: 0 auto;
  padding: 1rem clamp(0.5rem, 2vw, 1.5rem) 3rem;
  background: none;
}

header {
  display: flex;
  flex-wrap: wrap;
  align-items: center;
  justify-content: space-between;
  gap: 0.5rem 1rem;
  margin-bottom: 0.75rem;
}

h1 { font-size: 1.6rem }

main { display: grid; grid-template-columns: minmax(0, 1fr); gap: 1rem }

.dive { overflow: clip }

@media (width >= 64rem) {
  main { grid-template-columns: minmax(0, 1fr) 19rem }
  main > :global(:not(.dive, .moment)) { grid-column: 1 / -1 }
}

.disclaimer {
  display: flex;
  gap: 0.5rem;
  padding: 0.6rem 1rem;
  border-top: 1px solid var(--edge);
  color: var(--faint);
  font-size: 0.85rem;

  :global(svg) { flex: none; margin-top: 0.15em }
  strong { color: var(--foreground) }
}

hgroup strong { color: var(--reserve) }

.lessons {
  display: grid;
  grid-template-columns: repeat(auto-fit, minmax(min(26rem, 100%), 1fr));
  gap: 0.75rem;
}
