.subjects { display: grid; grid-template-columns: minmax(0, 1fr); gap: 0.6rem; outline: none }

header { display: flex; flex-wrap: wrap; align-items: end; justify-content: space-between; gap: 0.5rem }

.cards {
  display: grid;
  grid-template-columns: repeat(auto-fill, minmax(min(21rem, 100%), 1fr));
  gap: 0.75rem;

  > :global(li) {
    align-items: start;
    margin: 0;
    padding: 0.75rem 0.9rem 0.75rem 0.3rem;
    border: 1px solid var(--edge);
    border-radius: 14px;
    background: var(--panel);
  }
}

.visit { display: grid; grid-template-columns: minmax(0, 1fr); flex: 1; gap: 0.5rem; min-width: 0 }

.title {
  display: flex;
  align-items: center;
  gap: 0.4rem;

  input {
    flex: 1;
    min-width: 0;
    background: none;
    box-shadow: none;
    color: var(--subject);
    font-size: 1.1rem;
    font-weight: 650;
  }

  input:not(:hover, :focus) { border-color: transparent }
  input:not(:focus)::placeholder { color: inherit; opacity: 1 }
}

.availability {
  display: grid;
  grid-template-columns: 1fr auto;
  align-items: center;
  color: var(--fine);

  &.over { color: var(--alarm-text) }
  b { font-size: 2rem; line-height: 1.1 }
}

.limit { grid-column: 1 / -1; font-size: 0.85rem; font-weight: 600 }

.remark, .cost { grid-column: 1 / -1; color: var(--faint); font-size: 0.85rem }

.fields { display: grid; grid-template-columns: repeat(3, 1fr); gap: 0.5rem }
