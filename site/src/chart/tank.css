.tank { padding-top: 0.5rem }

.plot { height: clamp(9.5rem, 19vh, 13rem) }

.legend {
  display: flex;
  flex-wrap: wrap;
  gap: 0 1rem;
  margin: 0 0 0.5rem var(--left);
  padding: 0;
  list-style: none;

  li { z-index: 1; margin: 0; background: var(--panel) }
  li::before { content: ""; display: inline-block; width: 1rem; margin: 0 0.35rem 0.25em 0; border-top: 3px solid }
  .gas { color: var(--gas) }
  .reserve { color: var(--reserve) }
  .buddy.gas { color: var(--buddy-gas) }
  .buddy.reserve { color: var(--buddy-reserve) }
  .buddy::before { border-top-style: dashed }
  .hatched { color: var(--alarm-text) }
  .hatched::before { height: 6px; margin-bottom: 0.1em; border: 0; background: var(--hatching) }
  .way-up::before { border-top-style: dotted }
}

.gas-area { fill: var(--gas); opacity: 0.16 }
.reserve-area { fill: #5e4a1c; opacity: 0.85 }
.short-area, .buddy-short-area { fill: var(--alarm); opacity: 0.85 }
.gas-line { fill: none; stroke: var(--gas); stroke-width: 2.5 }
.reserve-line { fill: none; stroke: var(--reserve); stroke-width: 2 }

.dash-edge, .buddy-gas-line, .buddy-reserve-line { fill: none; stroke-dasharray: 7 12 }
.dash-edge { stroke: var(--panel); stroke-width: 3; stroke-linecap: square }
.buddy-gas-line { stroke: var(--buddy-gas); stroke-width: 3 }
.buddy-reserve-line { stroke: var(--buddy-reserve); stroke-width: 2.5 }

.crossing {
  position: absolute;
  z-index: 1;
  width: 14px;
  height: 14px;
  border: 3px solid var(--alarm);
  border-radius: 50%;
  background: #fff;
  translate: -50% 50%;
}
