/* On a tablet the album goes below, and on a phone everything is in one column. */

@media (width < 68rem) {
  .app {
    grid-template: "masthead tank" auto "tools tank" 1fr "album album" auto / 15.5rem minmax(0, 1fr);
    height: auto;
    min-height: 100dvh;
  }

  .tank {
    height: clamp(20rem, 100dvh - 2.5rem, 44rem);
  }

  .cards {
    grid-template-columns: repeat(6, minmax(0, 1fr));
  }
}

@media (width < 44rem) {
  .app {
    grid-template: "masthead" "tank" "tools" "album" / minmax(0, 1fr);
    gap: 0.75rem;
    padding: 0.75rem;
  }

  .googly {
    display: inline;
    font-size: 2rem;
  }

  .masthead .rest {
    font-size: 1.125rem;
  }

  .tank {
    height: auto;
  }

  .water {
    aspect-ratio: 1;
  }

  .latest {
    top: 0.875rem;
    right: 0.75rem;
    width: 5.75rem;
  }

  .latest .name {
    padding-block: 0.25rem;
    font-size: 0.625rem;
    line-height: 1.2;
    white-space: normal;
  }

  .shelf {
    grid-template-columns: repeat(6, minmax(0, 1fr));
    gap: 0;
  }

  .shelf button {
    font-size: 0.625rem;
  }

  .controls button {
    padding-inline: 0.625rem;
    font-size: 0.875rem;
  }

  .cards {
    grid-template-columns: repeat(3, minmax(0, 1fr));
  }
}

@media (width < 35.5rem) {
  .sketch-pad footer .primary {
    flex-basis: 100%;
  }
}

/* In a low window the pad takes the whole height, and all that goes with it stands beside it. */
@media (width >= 35.5rem) and (height < 40rem) {
  dialog.sketch-pad {
    display: grid;
    grid-template: auto 1fr auto auto / minmax(0, 1fr) 13rem;
    gap: 0.25rem 0.75rem;
    width: min(100vw - 1rem, (100dvh - 2.75rem) * 4 / 3 + 15.25rem, 52rem);
    max-height: calc(100dvh - 1rem);
    padding: 0.75rem;
  }

  dialog.sketch-pad > * {
    margin: 0;
  }

  .sketch-pad > svg {
    grid-area: 1 / 1 / -1;
    align-self: center;
  }

  .sketch-pad > h2 {
    font-size: 1rem;
  }

  .sketch-pad > p {
    font-size: 0.8125rem;
    line-height: 1.125rem;
  }

  .crayons {
    display: grid;
    grid-template-columns: repeat(4, 2.25rem);
    justify-content: space-around;
    gap: 0.5rem;
    padding-block: 0.25rem;
  }

  .sketch-pad footer {
    display: grid;
    grid-template-columns: 1fr 1fr;
  }

  .sketch-pad footer button {
    margin: 0;
    padding-inline: 0.25rem;
  }
}
