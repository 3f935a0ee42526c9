/* On a tablet the album goes below, and on a phone everything is in one column. */

@media (width < 68rem) {
  .app {
    grid-template: "masthead tank" auto "tools tank" 1fr "album album" auto / 15.5rem minmax(0, 1fr);
    height: auto;
    min-height: 100dvh;
  }

  .tank {
    height: clamp(20rem, 100dvh - 2.5rem, 44rem);
  }

  .cards {
    grid-template-columns: repeat(6, minmax(0, 1fr));
  }
}

@media (width < 44rem) {
  .app {
    grid-template: "masthead" "tank" "tools" "album" / minmax(0, 1fr);
    gap: 0.75rem;
    padding: 0.75rem;
  }

  .googly {
    display: inline;
    font-size: 2rem;
  }

  .masthead .rest {
    font-size: 1.125rem;
  }

  .tank {
    height: auto;
  }

  .water {
    aspect-ratio: 1;
  }

  .latest {
    top: 0.875rem;
    right: 0.75rem;
    width: 5.75rem;
  }

  .latest .name {
    padding-block: 0.25rem;
    font-size: 0.625rem;
    line-height: 1.2;
    white-space: normal;
  }

  .shelf {
    grid-template-columns: repeat(6, minmax(0, 1fr));
    gap: 0;
  }

  .shelf button {
    font-size: 0.625rem;
  }

  .sketch-pad footer .primary {
    flex-basis: 100%;
  }

  .controls button {
    padding-inline: 0.625rem;
    font-size: 0.875rem;
  }

  .cards {
    grid-template-columns: repeat(3, minmax(0, 1fr));
  }
}
