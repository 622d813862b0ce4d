.moment {
  display: grid;
  grid-template-columns: minmax(0, 1fr);
  align-content: start;
  gap: 1.1rem;
  padding: 0.8rem 1rem 1rem;
}

h2 { font-size: 1.25rem }

hgroup { min-width: 0 }
hgroup p { overflow: hidden; text-overflow: ellipsis; white-space: nowrap }

.player { display: flex; align-items: center; gap: 0.6rem }
.player input { flex: 1; min-width: 0 }

/* Her buddy's gauge and figures have the colors of her buddy's lines on the chart. */
.buddy { --gas: var(--buddy-gas); --reserve: var(--buddy-reserve) }

.gauges {
  display: grid;
  grid-template-columns: 1fr 1fr;
  gap: 0.75rem;
  text-align: center;

  > div { display: grid; align-content: start }
  h3 { color: var(--gas) }
}

/* It always has room for two lines, so that nothing jumps while the dive plays. */
.margin { min-height: 2lh; color: var(--fine); font-size: 0.875rem; font-weight: 600; text-wrap: balance }
.margin.short { color: var(--alarm-text) }

.breathing { margin-top: -0.6rem; color: var(--faint); font-size: 0.875rem; text-align: center }

.parts { padding-top: 0.8rem; border-top: 1px solid var(--edge); font-size: 0.85rem }

h3 { margin-bottom: 0.4rem; color: var(--reserve); font-size: 0.9rem }

dl { display: grid; grid-template-columns: 1fr; gap: 0.25rem; font-size: inherit }
dl div, .heads { display: grid; grid-template-columns: 1fr 3.9rem 3.9rem }
dt { color: var(--faint); font-size: inherit; font-weight: 400 }
dd, .heads { text-align: right }

.heads { margin-bottom: 0.25rem; color: var(--faint); font-weight: 600 }
.heads :first-child { grid-column: 2 }

.total { padding-top: 0.3rem; border-top: 1px solid var(--edge) }
.total :is(dt, dd) { color: var(--reserve); font-weight: 650; white-space: nowrap }

/* Under the chart on a tablet, there's room for the reserve beside the gauges. */
@media (36rem <= width < 64rem) {
  .moment { grid-template-columns: 1fr 1fr; column-gap: 2rem }
  .moment > * { grid-column: 1 }
  .moment > .parts { grid-area: 1 / 2 / 5; align-self: center; border: 0 }
}
