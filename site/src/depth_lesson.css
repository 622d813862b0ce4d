.rates {
  display: grid;
  grid-template-columns: fit-content(40%) 1fr auto;
  gap: 0.4rem 0.75rem;
  margin: 0;
  padding: 0;
  list-style: none;
}

li { display: grid; grid-column: 1 / -1; grid-template-columns: subgrid; align-items: center; margin: 0 }

.label { overflow: hidden; text-overflow: ellipsis; white-space: nowrap }
.figure { font-weight: 600; text-align: right }

.blocks {
  display: block;
  height: 1.1rem;
  background-image: linear-gradient(90deg, var(--subject, var(--gas)) calc(100% - 3px), transparent 0);
}
