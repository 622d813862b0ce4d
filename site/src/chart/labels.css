/* sizes.stet repeats the sizes and places of the tags and the captions. Their layer is in grips.css. */

.speed-tag {
  position: absolute;
  z-index: var(--labels);
  transform: translate(calc(-100% - 0.5rem), -75%);
  padding: 0 0.4rem;
  border-radius: 6px;
  background: var(--alarm);
  color: var(--deep);
  font-weight: 700;
  white-space: nowrap;

  &.early { transform: translate(0.5rem, -130%) }
}

.caption {
  position: absolute;
  top: calc(100% + 0.025rem);
  left: 50%;
  z-index: var(--labels);
  display: grid;
  transform: translateX(-50%);
  padding: 0.1rem 0.4rem;
  border-radius: 6px;
  background: #04141fe0;
  color: var(--fine);
  line-height: 1.25;
  text-align: center;
  white-space: nowrap;

  /* One that has made way for something else has its subject's color. */
  &.moved { box-shadow: inset 0 0 0 1px var(--subject) }

  b { color: #fff; font-weight: 600 }
  .over { color: var(--alarm-text) }
}

/* A caption that waits shows while its subject is held, or else pointed at, or else has the focus.
   So no two of them show at once, and they can share a place. */
:global(.waits) .caption { display: none }

:global(.waits:has(.held)) .caption,
:global(.plot:not(:has(.waits .held)) .waits:has(.grip:hover)) .caption,
:global(.plot:not(:has(.waits .held, .waits .grip:hover)) .waits:has(:focus-visible)) .caption {
  display: grid;
}
