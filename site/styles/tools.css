/* The tools. */

.tools {
  grid-area: tools;
  display: flex;
  flex-direction: column;
  gap: 1rem;
  overflow-y: auto;
}

.panel {
  display: flex;
  flex-direction: column;
  gap: 0.75rem;
  padding: 0.875rem;
  border-radius: 18px;
  background: var(--panel);
}

.panel > h2 {
  display: flex;
  align-items: baseline;
  justify-content: space-between;
  margin: 0;
  font-size: 1rem;
}

.panel > h2 small {
  color: #9fbdd6;
  font-weight: 400;
  font-variant-numeric: tabular-nums;
}

/* A long count hangs down into the gap, so that Add an eye doesn't move between two presses. */
.panel > h2:has(.eye-count) {
  gap: 0.25rem;
  white-space: nowrap;
}

.eye-count {
  margin-bottom: -1em;
  line-height: 1;
  text-align: end;
  white-space: normal;
}

.shelf {
  display: grid;
  grid-template-columns: repeat(3, minmax(0, 1fr));
  gap: 0.25rem;
}

.shelf button {
  display: flex;
  flex-direction: column;
  align-items: center;
  gap: 0.125rem;
  padding: 0.375rem 0.125rem;
  border-radius: 12px;
  font-size: 0.75rem;
}

.shelf button:hover {
  background: #ffffff14;
}

.shelf button[aria-pressed="true"] {
  background: #17507a;
  box-shadow: inset 0 0 0 2px var(--sun);
}

.shelf svg {
  width: 100%;
  max-width: 5.5rem;
  height: auto;
}

/* It has a low row to itself, so that the eye tools stay in sight. */
.shelf button.doodle {
  grid-column: 1 / -1;
  flex-direction: row;
  justify-content: center;
  gap: 0.5rem;
  min-height: 2.5rem;
  padding-block: 0.125rem;
  font-size: 0.75rem;
}

.shelf .doodle svg {
  width: 2.75rem;
  overflow: visible;
}

.sizer {
  display: grid;
  grid-template-columns: 4rem minmax(0, 1fr);
  align-items: center;
  gap: 0.5rem;
}

.pupil-choice {
  display: flex;
  align-items: center;
  gap: 0.25rem;
  font-size: 0.875rem;
}

.pupil-choice span {
  margin-inline-end: 0.125rem;
}

.pupil-choice button {
  flex: auto;
  padding-inline: 0.125rem;
  font-size: inherit;
}

.eye-buttons {
  display: flex;
  flex-wrap: wrap;
  gap: 0.5rem;
}

.eye-buttons button {
  flex: auto;
}

.eye-buttons button:first-child {
  flex-basis: 100%;
}

.keys {
  padding: 0 0.875rem;
  border: 0;
  color: #9fbdd6;
  font-size: 0.8125rem;
}

.keys dl {
  display: block;
  columns: 2;
  column-gap: 1rem;
}

.keys dl > * {
  break-inside: avoid;
}
