/* On a tablet the album goes below, and on a phone everything is in one column. */

@media (width < 68rem) {
  .app {
    grid-template: "masthead tank" auto "tools tank" 1fr "album album" auto / 15.5rem minmax(0, 1fr);
    height: auto;
    min-height: 100dvh;
  }

  .tank {
    height: clamp(20rem, 100dvh - 2.5rem, 44rem);
  }

  .cards {
    grid-template-columns: repeat(6, minmax(0, 1fr));
  }
}

@media (width < 44rem) {
  .app {
    grid-template: "masthead" "tank" "tools" "album" / minmax(0, 1fr);
    gap: 0.75rem;
    padding: 0.75rem;
  }

  .tank {
    height: auto;
  }

  .water {
    aspect-ratio: 1;
  }

  .shelf {
    grid-template-columns: repeat(6, minmax(0, 1fr));
    gap: 0;
  }

  .shelf button {
    font-size: 0.625rem;
  }

  .cards {
    grid-template-columns: repeat(3, minmax(0, 1fr));
  }
}

/* A phone, whichever way up, has a smaller title, print and buttons. */
@media (width < 44rem), (height < 36rem) {
  .googly {
    display: inline;
    font-size: 2rem;
  }

  .masthead .rest {
    font-size: 1.125rem;
  }

  .tank {
    --print-size: 5.75rem;
    --print-inset: 0.75rem;
  }

  .latest {
    top: 0.875rem;
  }

  .latest .name {
    padding-block: 0.25rem;
    font-size: 0.625rem;
    line-height: 1.2;
    white-space: normal;
  }

  .controls button {
    padding-inline: 0.625rem;
    font-size: 0.875rem;
  }
}

/* On its side, the tank stays put, and everything else scrolls past it. */
@media (orientation: landscape) and (height < 36rem), (orientation: landscape) and (width < 68rem) and (height < 44rem) {
  .app {
    grid-template: "masthead tank" auto "tools tank" auto "album tank" 1fr / clamp(14.5rem, 36%, 24rem) minmax(0, 1fr);
    gap: 0.5rem;
    height: auto;
    min-height: 100dvh;
    padding: 0.5rem;
  }

  .tools {
    gap: 0.5rem;
  }

  .eye-buttons button {
    padding-inline: 0.25rem;
  }

  .tank {
    position: sticky;
    top: 0.5rem;
    height: calc(100dvh - 1rem);
  }

  .water {
    aspect-ratio: auto;
  }

  .mood {
    margin-bottom: 0.25rem;
    font-size: 1.125rem;
    line-height: 1.5rem;
  }

  .hint {
    padding: 0.375rem 0.75rem 0.5rem;
    font-size: 0.8125rem;
    line-height: 1rem;
  }

  .shelf {
    grid-template-columns: repeat(3, minmax(0, 1fr));
  }

  .cards {
    grid-template-columns: repeat(auto-fill, minmax(5.5rem, 1fr));
  }
}

/* Hang it up gets a row of its own, which leaves less height for the pad. */
@media (width < 35.5rem) {
  dialog.sketch-pad {
    --around-pad: 22rem;
  }

  .sketch-pad footer .primary {
    flex-basis: 100%;
  }
}

/* In a low window the pad takes the whole height, and all that goes with it stands beside it. On its
   side, 568 pixels is wide enough at any font size, since the text stops growing. */
@media (width >= 35.5rem) and (height < 40rem), (orientation: landscape) and (width >= 568px) and (height < 40rem) {
  dialog.sketch-pad {
    display: grid;
    grid-template: auto 1fr auto auto / minmax(0, 1fr) 13rem;
    gap: 0.25rem 0.75rem;
    width: min(100vw - 1rem, (100dvh - 2.75rem) * 4 / 3 + 15.25rem, 52rem);
    max-height: calc(100dvh - 1rem);
    padding: 0.75rem;
  }

  dialog.sketch-pad > * {
    margin: 0;
  }

  .sketch-pad > svg {
    grid-area: 1 / 1 / -1;
    align-self: center;
  }

  .sketch-pad > h2 {
    font-size: 1rem;
  }

  .sketch-pad > p {
    font-size: 0.8125rem;
    line-height: 1.125rem;
  }

  .crayons {
    display: grid;
    grid-template-columns: repeat(4, 2.25rem);
    justify-content: space-around;
    gap: 0.5rem;
    padding-block: 0.25rem;
  }

  .sketch-pad footer {
    display: grid;
    grid-template-columns: 1fr 1fr;
  }

  .sketch-pad footer button {
    margin: 0;
    padding-inline: 0.25rem;
  }
}
