.moment {
  display: grid;
  grid-template-columns: minmax(0, 1fr);
  align-content: start;
  gap: 1.1rem;
  padding: 0.8rem 1rem 1rem;
}

h2 { font-size: 1.25rem }

hgroup { min-width: 0 }
hgroup p { overflow: hidden; text-overflow: ellipsis; white-space: nowrap }

.player { display: flex; align-items: center; gap: 0.6rem }
.player input { flex: 1; min-width: 0 }

.margin { margin-top: -0.9rem; color: var(--fine); font-weight: 600; text-align: center }
.margin.short { color: var(--alarm-text) }

.breathing { margin-top: -1rem; color: var(--faint); font-size: 0.875rem; text-align: center }

.parts { padding-top: 0.8rem; border-top: 1px solid var(--edge) }

h3 { margin-bottom: 0.4rem; color: var(--reserve); font-size: 0.9rem }

dl { display: grid; grid-template-columns: 1fr; gap: 0.25rem; font-size: 0.875rem }
dl div { display: flex; justify-content: space-between; gap: 0.5rem }
dt { color: var(--faint); font-size: inherit; font-weight: 400 }

.total { padding-top: 0.3rem; border-top: 1px solid var(--edge) }
.total :is(dt, dd) { color: var(--reserve); font-weight: 650 }

/* Under the chart on a tablet, there's room for the reserve beside the gauge. */
@media (36rem <= width < 64rem) {
  .moment { grid-template-columns: 1fr 1fr; column-gap: 2rem }
  .moment > * { grid-column: 1 }
  .moment > .parts { grid-area: 1 / 2 / 6; align-self: center; border: 0 }
}
