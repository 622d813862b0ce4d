/* sizes.stet depends on the margins, the font size and the label of `.turn-back`. */

.chart {
  --left: 3.9rem;
  --right: 1.5rem;
  --hatching: repeating-linear-gradient(135deg, var(--alarm) 0 4px, #5c1220 4px 8px);
  position: relative;
  container-type: inline-size;
  font-size: 0.75rem;
  user-select: none;

  @media (width < 40rem) { --left: 3.2rem; --right: 1rem }

  :global(.plot) { position: relative; margin: 0 var(--right) 0 var(--left) }
  :global(.plot > svg) { position: absolute; width: 100%; height: 100% }
  :global(.plot > svg *) { vector-effect: non-scaling-stroke; stroke-linejoin: round }
  :global(.grid-line) { position: absolute; inset-inline: 0; border-top: 1px solid #ffffff17 }

  :global(.grid-line span) {
    position: absolute;
    right: calc(100% + 0.4rem);
    translate: 0 -50%;
    color: #c3dde8;
    white-space: nowrap;
  }
}

.minutes {
  position: relative;
  height: 1.9rem;
  margin: 0 var(--right) 0 var(--left);
  color: var(--faint);

  span { position: absolute; top: 0.35rem; translate: -50%; white-space: nowrap }

  @container (width < 30rem) {
    span:nth-child(even) { display: none }
  }
}

.overlay { position: absolute; inset: 0 var(--right) 1.9rem var(--left); pointer-events: none }

.turn-back {
  --tone: var(--fine);
  position: absolute;
  inset-block: 0.35rem 0;
  margin-left: -1px;
  border-left: 2px dashed var(--tone);

  &.short { --tone: var(--alarm); border-left-style: solid }
  &.beyond { border-color: transparent }

  span {
    position: absolute;
    left: -1px;
    padding: 0.1rem 0.5rem;
    border-radius: 6px;
    background: var(--tone);
    color: var(--deep);
    font-size: 0.8rem;
    font-weight: 700;
    white-space: nowrap;
  }
}

.former-turn { position: absolute; inset-block: 2.4rem 0; border-left: 1px dashed #ffffff80 }

.cursor { position: absolute; inset-block: 2.6rem 0; border-left: 1px solid #ffffff47 }
