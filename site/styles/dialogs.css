/* The dialogs. */

:where(.app) dialog {
  background: var(--panel);
}

dialog.close-up {
  width: min(27rem, 100vw - 2rem);
  text-align: center;
}

.close-up > svg {
  display: block;
  width: auto;
  max-width: 100%;
  height: auto;
  max-height: 62dvh;
  margin-inline: auto;
}

.close-up > .pose {
  width: 12rem;
}

.close-up footer {
  justify-content: center;
}

/* The pad is as wide as it can be while the whole dialog still fits the window's height. */
dialog.sketch-pad {
  --around-pad: 18rem;
  width: min(42rem, 100vw - 1rem, max(22rem, (100dvh - var(--around-pad)) * 4 / 3));
  max-width: none;
}

.sketch-pad > svg {
  display: block;
  width: 100%;
  border-radius: 14px;
  background: #12587c;
  touch-action: none;
  cursor: crosshair;
}

.sketch-pad footer {
  display: flex;
  flex-wrap: wrap;
  gap: 0.5rem;
}

.crayons {
  display: flex;
  justify-content: center;
  gap: min(0.75rem, 2vw);
}

.crayons button {
  flex: 0 1 2.25rem;
  min-width: 0;
  min-height: 0;
  height: auto;
  aspect-ratio: 1;
  border-radius: 50%;
  box-shadow: 0 0 0 1px #ffffff50;
}

.crayons button[aria-pressed="true"] {
  box-shadow: 0 0 0 3px var(--panel), 0 0 0 5px white;
}
