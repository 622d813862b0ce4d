svg { width: 100%; max-width: 10rem; justify-self: center }

.track, .gas, .reserve { fill: none; stroke-width: 13 }
.track { stroke: var(--deep) }
.gas { stroke: var(--gas) }
.reserve { stroke: var(--reserve) }

.tick { stroke: var(--faint); stroke-width: 2 }
.needle { fill: #fff }
.hub { fill: var(--edge); stroke: #fff; stroke-width: 2 }

text { text-anchor: middle; dominant-baseline: central }
.number { fill: var(--faint); font-size: 17px }
.pressure { fill: var(--gas); font-size: 34px; font-weight: 700 }
.pressure.short { fill: var(--alarm-text) }
