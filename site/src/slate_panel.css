.slate { display: grid; grid-template-columns: minmax(0, 1fr); gap: 0.8rem; padding: 1rem }

header { display: flex; align-items: center; justify-content: space-between; gap: 0.5rem }

.choices {
  display: grid;
  grid-template-columns: repeat(2, minmax(0, 10.5rem));
  gap: 0.75rem;

  label { gap: 0.15rem; margin: 0 }
  span { color: var(--faint); font-size: 0.8rem; font-weight: 400 }
  select { background-color: var(--deep); font-weight: 600 }
}

.to-mend { margin: 0; color: var(--alarm-text) }

.rule { font-weight: 600 }

.rows, .rows :global(:is(table, tr, th, td)) { background: none }

/* Headings wrap, or a sheet of paper would lose the last column. */
@media print, (width < 64rem) {
  .rows :global(:is(th, th *)) { white-space: normal }
}

/* These are the figures that tell them to move on. */
.rows :global(td.cue) { font-weight: 700 }

.facts { display: flex; flex-wrap: wrap; gap: 0.5rem 2rem }
.facts dd { font-weight: 600 }

.caveat { color: var(--faint) }
.caveat strong { color: var(--reserve) }

/* A link can carry a name of any length, which mustn't push the slate onto a second page. */
.name {
  display: -webkit-box;
  overflow: hidden;
  overflow-wrap: anywhere;
  -webkit-box-orient: vertical;
  -webkit-line-clamp: 3;
}

@media print {
  button, .choices { display: none }

  /* A grid leaves no room for the headings that a table repeats on its second page. */
  .slate { display: block }
  .slate > :not(header), .rows { margin-top: 0.8rem }
  .rows :global(tr) { break-inside: avoid }

  .prints-alone {
    padding: 0;
    border: 0;
    font-size: 11pt;

    &, :global(*) { background: #fff !important; color: #000 !important }
    .rows :global(table) { border-collapse: collapse }
    .rows :global(:is(th, td)) { padding: 0.15rem 0.4rem; border: 1px solid #000; font-size: inherit; line-height: 1.2 }
  }
}
