/* The frame. */

.app {
  display: grid;
  grid-template: "masthead tank album" auto "tools tank album" minmax(0, 1fr) / 15.5rem minmax(0, 1fr) 21rem;
  gap: 1rem 1.25rem;
  height: 100dvh;
  min-height: 36rem;
  padding: 1.25rem;
  background: var(--abyss);
}

:where(.app) button:not(.primary, .danger, .plain, .ghost) {
  background: #1b4268;
}

:where(.app) button:not(.primary, .danger, .plain, .ghost):enabled:hover {
  background: #255683;
}

.masthead {
  grid-area: masthead;
}

.masthead h1 {
  margin: 0;
  font-weight: 800;
  line-height: 1.1;
}

.googly {
  display: block;
  color: var(--sun);
  font-size: 3.25rem;
  letter-spacing: -0.02em;
  white-space: nowrap;
}

.googly svg {
  display: inline-block;
  width: auto;
  height: 0.74em;
  margin-bottom: -0.06em;
  vertical-align: baseline;
}

.masthead .rest {
  font-size: 1.3125rem;
  white-space: nowrap;
}
