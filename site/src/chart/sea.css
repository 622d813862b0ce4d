/* captions.stet has the sizes and places of the knobs, pictures, marks, captions and tags too. */

.sea {
  /* A press goes to the highest layer at its spot, so all that's seen is above the unseen room that
     makes it easy to grab. A grip's parts are on several layers, and a z-index or a transform on
     the grip itself would flatten them. */
  --around-knobs: 1;
  --around-pictures: 2;
  --pictures: 3;
  --pointed-picture: 4;
  --labels: 5;
  --knobs: 6;

  --sky: 2.6rem;
  position: relative;
  padding: var(--sky) 0 5.4rem;
  background:
    linear-gradient(#0d2f44, #1b5a78) top / 100% var(--sky) no-repeat,
    url(/art/reef.svg) bottom / 56rem 5rem repeat-x,
    url(/art/rays.svg) 0 var(--sky) / 100% 85% no-repeat,
    linear-gradient(#1690b8 var(--sky), #0b6089 32%, #083d61 62%, #06243e);
}

.plot { height: clamp(12rem, 27vh, 20rem) }

@container (width < 30rem) {
  .plot { height: 17rem }
  .pressure { display: none }
}

svg { overflow: visible }

.sea .plot .grid-line .pressure { right: 0; translate: 0 0; color: #ffffffa6 }

.swum { fill: #ffffff1a }
.profile { fill: none; stroke: #e9f9ff; stroke-width: 2 }
.former { fill: none; stroke: #ffffff80; stroke-dasharray: 4 4 }
.way-up { fill: none; stroke: var(--reserve); stroke-width: 2; stroke-dasharray: 2 4 }
.too-fast { stroke: var(--alarm); stroke-width: 6; stroke-linecap: round }

.speed-tag {
  position: absolute;
  z-index: var(--labels);
  transform: translate(calc(-100% - 0.5rem), -75%);
  padding: 0 0.4rem;
  border-radius: 6px;
  background: var(--alarm);
  color: var(--deep);
  font-weight: 700;
  white-space: nowrap;

  &.early { transform: translate(0.5rem, -130%) }
}

.stay {
  position: absolute;
  height: 8px;
  margin-top: -4px;
  border-radius: 4px;
  background: var(--subject);
}

/* These are the minutes that are planned but not available. */
.excess {
  position: absolute;
  inset: 0 0 0 auto;
  border-radius: inherit;
  background: var(--hatching);
}

.surfacing { position: absolute; top: 0 }

.subject, .knob { position: absolute; background: none; touch-action: none }

.subject {
  top: -0.5rem;
  left: min(0%, 50% - 1.05rem);
  display: block;
  width: max(100%, 2.1rem);
  padding: 1.15rem 0 0;
  font-size: inherit;
  cursor: grab;

  /* The grip takes in the stay's bar, which people reach for too, as far as the room around its knob. */
  &::before { content: ""; position: absolute; inset: 0.5rem 1.1rem auto 0; z-index: var(--around-pictures); height: 8px }

  &:is(:hover, :focus-visible, :global(.held)) .picture > :global(*) { z-index: var(--pointed-picture) }
  &:is(:hover, :global(.held)) .picture > :global(*) { scale: 1.15 }
  &:global(.held) { cursor: grabbing }
}

.picture {
  position: relative;
  display: block;
  width: clamp(2.1rem, 90%, 2.9rem);
  aspect-ratio: 1;
  margin: auto;

  &::before { content: ""; position: absolute; inset: 0; z-index: var(--around-pictures) }

  > :global(*) {
    position: absolute;
    inset: 0;
    z-index: var(--pictures);
    width: 100%;
    height: 100%;
    transition: scale 120ms;
  }

  :global(img) { filter: drop-shadow(0 2px 5px #021019aa); pointer-events: none }
}

.knob {
  top: 50%;
  left: 100%;
  display: grid;
  place-items: center;
  width: 1.4rem;
  height: 1.4rem;
  min-height: 0;
  margin: -0.7rem;
  padding: 0;
  border-radius: 50%;
  color: var(--deep);
  cursor: ew-resize;

  &::before {
    content: "";
    position: absolute;
    inset: 0;
    z-index: var(--knobs);
    border-radius: inherit;
    outline: inherit;
    outline-offset: inherit;
    background: #fff;
    box-shadow: 0 1px 5px #021019aa;
  }

  &::after { content: ""; position: absolute; inset: -0.4rem; z-index: var(--around-knobs) }
  &:is(:hover, :global(.held))::before { box-shadow: 0 0 0 5px #ffffff50 }
  :global(svg) { z-index: var(--knobs); width: 0.95rem; height: 0.95rem; pointer-events: none }
}

/* This one floats, to keep clear of the knob of a shallow stop. */
.surfacing .knob { margin: -1.12rem -0.21rem }

/* A knob is no use on paper. */
@media print { .knob { display: none } }

.hint {
  position: absolute;
  right: var(--right);
  bottom: 0;
  z-index: 1;
  border-radius: 6px;
  background: var(--panel);
  color: #e9f9ff;
  font-size: 0.8rem;
}

.caption {
  position: absolute;
  top: calc(100% + 0.025rem);
  left: 50%;
  z-index: var(--labels);
  display: grid;
  transform: translateX(-50%);
  padding: 0.1rem 0.4rem;
  border-radius: 6px;
  background: #04141fe0;
  color: var(--fine);
  line-height: 1.25;
  text-align: center;
  white-space: nowrap;

  /* One that has made way for something else has its subject's color. */
  &.moved { box-shadow: inset 0 0 0 1px var(--subject) }

  b { color: #fff; font-weight: 600 }
  .over { color: var(--alarm-text) }
}

/* A caption that waits shows while its subject is held, or else pointed at, or else has the focus.
   So no two of them show at once, and they can share a place. */
.waits .caption { display: none }

.waits:has(:global(.held)) .caption,
.plot:not(:has(.waits :global(.held))) .waits:has(:global(.grip):hover) .caption,
.plot:not(:has(.waits :global(.held), .waits :global(.grip):hover)) .waits:has(:focus-visible) .caption {
  display: grid;
}

.diver {
  position: absolute;
  width: 3.6rem;
  translate: -88% -108%;
  pointer-events: none;

  img { display: block; width: 100% }

  /* These are her bubbles. */
  i {
    position: absolute;
    top: 0;
    right: 18%;
    width: 5px;
    height: 5px;
    border: 1px solid #ffffffc0;
    border-radius: 50%;
    opacity: 0;
    animation: rise 2.4s linear infinite;
  }

  i:nth-of-type(2) { right: 12%; animation-delay: 0.3s }
  i:nth-of-type(3) { right: 22%; animation-delay: 0.7s }

  @media (prefers-reduced-motion: reduce) { i { display: none } }
}

@keyframes rise {
  from { opacity: 1 }
  to { opacity: 0; scale: 1.7; translate: 0 -1.5rem }
}
