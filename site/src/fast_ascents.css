ul { margin: 0; padding: 0; list-style: none }

li {
  display: flex;
  align-items: center;
  gap: 0.5rem;
  margin: 0;
  padding: 0.45rem 1rem;
  border-top: 1px solid var(--edge);
  background: #ff6b6b1a;
  color: var(--alarm-text);

  :global(svg), button { flex: none }
  span { flex: 1 }
}
