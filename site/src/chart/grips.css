/* sizes.stet repeats the sizes and places of the knobs and the pictures. */

:global(.sea) {
  --knob-size: 1.4rem;
  --knob-reach: 0.4rem;
  --smallest-picture: 2.1rem;
  --largest-picture: 2.9rem;

  /* A press goes to the highest layer at its spot, so all that's seen is above the unseen room that
     makes it easy to grab. A grip's parts are on several layers, and a z-index or a transform on
     the grip itself would flatten them. */
  --around-knobs: 1;
  --around-pictures: 2;
  --pictures: 3;
  --pointed-picture: 4;
  --labels: 5;
  --knobs: 6;
}

.stay {
  position: absolute;
  height: 8px;
  margin-top: -4px;
  border-radius: 4px;
  background: var(--subject);
}

/* These are the minutes that are planned but not available. */
.excess {
  position: absolute;
  inset: 0 0 0 auto;
  border-radius: inherit;
  background: var(--hatching);
}

.surfacing { position: absolute; top: 0 }

.subject, .knob { position: absolute; background: none; touch-action: none }

.subject {
  top: -0.5rem;
  left: min(0%, 50% - var(--smallest-picture) / 2);
  display: block;
  width: max(100%, var(--smallest-picture));
  padding: 1.15rem 0 0;
  font-size: inherit;
  cursor: grab;

  /* The grip takes in the stay's bar, which people reach for too, as far as the room around its knob. */
  &::before {
    content: "";
    position: absolute;
    inset: 0.5rem calc(var(--knob-size) / 2 + var(--knob-reach)) auto 0;
    z-index: var(--around-pictures);
    height: 8px;
  }

  &:is(:hover, :focus-visible, :global(.held)) .picture > :global(*) { z-index: var(--pointed-picture) }
  &:is(:hover, :global(.held)) .picture > :global(*) { scale: 1.15 }
  &:global(.held) { cursor: grabbing }
}

.picture {
  position: relative;
  display: block;
  width: clamp(var(--smallest-picture), 90%, var(--largest-picture));
  aspect-ratio: 1;
  margin: auto;

  &::before { content: ""; position: absolute; inset: 0; z-index: var(--around-pictures) }

  > :global(*) {
    position: absolute;
    inset: 0;
    z-index: var(--pictures);
    width: 100%;
    height: 100%;
    transition: scale 120ms;
  }

  :global(img) { filter: drop-shadow(0 2px 5px #021019aa); pointer-events: none }
}

.knob {
  top: 50%;
  left: 100%;
  display: grid;
  place-items: center;
  width: var(--knob-size);
  height: var(--knob-size);
  min-height: 0;
  margin: calc(var(--knob-size) / -2);
  padding: 0;
  border-radius: 50%;
  color: var(--deep);
  cursor: ew-resize;

  &::before {
    content: "";
    position: absolute;
    inset: 0;
    z-index: var(--knobs);
    border-radius: inherit;
    outline: inherit;
    outline-offset: inherit;
    background: #fff;
    box-shadow: 0 1px 5px #021019aa;
  }

  &::after { content: ""; position: absolute; inset: calc(-1 * var(--knob-reach)); z-index: var(--around-knobs) }
  &:is(:hover, :global(.held))::before { box-shadow: 0 0 0 5px #ffffff50 }
  :global(svg) { z-index: var(--knobs); width: 0.95rem; height: 0.95rem; pointer-events: none }
}

/* This one floats, to keep clear of the knob of a shallow stop. */
.surfacing .knob { margin: calc((-0.5 - 0.3) * var(--knob-size)) calc((-0.5 + 0.35) * var(--knob-size)) }

/* A knob is no use on paper. */
@media print { .knob { display: none } }
