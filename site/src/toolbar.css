.toolbar { display: flex; flex-wrap: wrap; align-items: center }

@media (width < 30rem) {
  .toolbar { justify-content: space-between; width: 100% }
  .toolbar :global(button) { padding-inline: 0.4rem }
}

.summary { max-width: min(28rem, 80vw); white-space: normal; overflow-wrap: anywhere }
