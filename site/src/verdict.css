/* Its height doesn't follow its words, or the chart would jump while it's being dragged. */
.verdict {
  display: grid;
  grid-template-columns: auto 1fr;
  align-content: center;
  gap: 0 0.8rem;
  height: 5rem;
  padding: 0 1rem;
  color: var(--fine);

  &.alarming { color: var(--alarm-text) }
  :global(svg) { grid-row: span 2; align-self: center; width: 1.9rem; height: 1.9rem }

  @media (width < 50rem) { height: 7.5rem }
  @media (width < 30rem) { height: 10.5rem }
}

h2 { color: inherit; font-size: 1.25rem }

p {
  display: -webkit-box;
  overflow: hidden;
  color: var(--faint);
  font-size: 0.9rem;
  -webkit-box-orient: vertical;
  -webkit-line-clamp: 3;

  @media (width < 50rem) { -webkit-line-clamp: 4 }
  @media (width < 30rem) { -webkit-line-clamp: 6 }
}
