.diver {
  position: absolute;
  width: 3.6rem;
  translate: -88% -108%;
  pointer-events: none;

  img { display: block; width: 100% }

  /* These are her bubbles. */
  i {
    position: absolute;
    top: 0;
    right: 18%;
    width: 5px;
    height: 5px;
    border: 1px solid #ffffffc0;
    border-radius: 50%;
    opacity: 0;
    animation: rise 2.4s linear infinite;
  }

  i:nth-of-type(2) { right: 12%; animation-delay: 0.3s }
  i:nth-of-type(3) { right: 22%; animation-delay: 0.7s }

  @media (prefers-reduced-motion: reduce) { i { display: none } }
}

@keyframes rise {
  from { opacity: 1 }
  to { opacity: 0; scale: 1.7; translate: 0 -1.5rem }
}
