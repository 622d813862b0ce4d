.gear {
  display: grid;
  grid-template-columns: repeat(5, minmax(0, 10.5rem)) auto;
  align-items: end;
  justify-content: start;
  gap: 0.5rem 0.75rem;

  @media (width < 54rem) { grid-template-columns: repeat(3, 1fr) }
  @media (width < 30rem) { grid-template-columns: 1fr 1fr }
}

.buddy-fields, .reserve-fields:not([hidden]) {
  display: grid;
  grid-column: 1 / -1;
  grid-template-columns: subgrid;
  row-gap: 0.5rem;

  p { grid-column: 1 / -1; color: var(--faint); font-size: 0.9rem }
}

.same { grid-column: 1 / -1; justify-self: start; margin: 0; font-weight: 400 }
