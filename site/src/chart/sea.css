/* sizes.stet repeats the room around the plot, and the width of `.too-fast`. */

.sea {
  --sky: 2.6rem;
  position: relative;
  padding: var(--sky) 0 5.4rem;
  background:
    linear-gradient(#0d2f44, #1b5a78) top / 100% var(--sky) no-repeat,
    url(/art/reef.svg) bottom / 56rem 5rem repeat-x,
    url(/art/rays.svg) 0 var(--sky) / 100% 85% no-repeat,
    linear-gradient(#1690b8 var(--sky), #0b6089 32%, #083d61 62%, #06243e);
}

.plot { height: clamp(12rem, 27vh, 20rem) }

@container (width < 30rem) {
  .plot { height: 17rem }
  .pressure { display: none }
}

svg { overflow: visible }

.sea .plot .grid-line .pressure { right: 0; translate: 0 0; color: #ffffffa6 }

.swum { fill: #ffffff1a }
.profile { fill: none; stroke: #e9f9ff; stroke-width: 2 }
.former { fill: none; stroke: #ffffff80; stroke-dasharray: 4 4 }
.way-up { fill: none; stroke: var(--reserve); stroke-width: 2; stroke-dasharray: 2 4 }
.too-fast { stroke: var(--alarm); stroke-width: 6; stroke-linecap: round }

.hint {
  position: absolute;
  right: var(--right);
  bottom: 0;
  z-index: 1;
  border-radius: 6px;
  background: var(--panel);
  color: #e9f9ff;
  font-size: 0.8rem;
}
