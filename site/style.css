@import "stet/look";

@palette { color: #ffd45e; gray: cool }

/* The page is always as dark as the deep sea. */
:root {
  --radius: 12px;
  --font-sans: ui-rounded, "SF Pro Rounded", Nunito, "Segoe UI", system-ui, sans-serif;
  --font-heading: var(--font-sans);
  --abyss: #061426;
  --panel: #0d2540;
  --panel-edge: #23476b;
  --sun: #ffd45e;
  --ink: #141b33;
}

body {
  background: var(--abyss);
}

/* The frame. */

.app {
  display: grid;
  grid-template: "masthead tank album" auto "tools tank album" minmax(0, 1fr) / 15.5rem minmax(0, 1fr) 21rem;
  gap: 1rem 1.25rem;
  height: 100dvh;
  min-height: 36rem;
  padding: 1.25rem;
  background: var(--abyss);
}

button:not(.primary, .danger, .plain, .ghost) {
  background: #1b4268;
}

button:not(.primary, .danger, .plain, .ghost):enabled:hover {
  background: #255683;
}

.masthead {
  grid-area: masthead;
}

.masthead h1 {
  margin: 0;
  font-weight: 800;
  line-height: 1.1;
}

.googly {
  display: block;
  color: var(--sun);
  font-size: 3.25rem;
  letter-spacing: -0.02em;
  white-space: nowrap;
}

.googly svg {
  display: inline-block;
  width: auto;
  height: 0.74em;
  margin-bottom: -0.06em;
  vertical-align: baseline;
}

.masthead .rest {
  font-size: 1.3125rem;
  white-space: nowrap;
}

/* The tank. */

.tank {
  grid-area: tank;
  position: relative;
  isolation: isolate;
  display: grid;
  grid-template-rows: minmax(0, 1fr) auto auto auto;
  overflow: hidden;
  border-radius: 24px;
  background:
    radial-gradient(90% 55% at 50% -8%, #3fb6c9aa, transparent),
    linear-gradient(#0f5f80, #0b3a60 50%, #081f3f);
  user-select: none;
}

.scenery {
  position: absolute;
  inset: 0;
  z-index: -1;
}

.scenery > * {
  position: absolute;
}

.shafts {
  width: 100%;
  height: 100%;
  fill: #c4f4ff14;
  mask-image: linear-gradient(black, transparent 75%);
}

.speck {
  aspect-ratio: 1;
  border-radius: 50%;
  background: #c4f4ff;
  opacity: 0.25;
}

.floor {
  bottom: 0;
  width: 100%;
  height: 17rem;
}

.weed {
  fill: none;
  stroke: #0c4460;
  stroke-width: 13;
  stroke-linecap: round;
}

.rock {
  fill: #091d36;
}

/* The stage is the largest square that fits, and the figure may swing out past its edges. */
.water {
  container-type: size;
  display: grid;
  justify-items: center;
}

.stage {
  width: min(100cqw, 100cqh);
  overflow: visible;
  touch-action: none;
  cursor: grab;
}

.stage.dragging {
  cursor: grabbing;
}

.mood {
  position: relative;
  margin: 0 0 0.75rem;
  color: #8fb4cf;
  font-size: 1.5rem;
  line-height: 2rem;
  font-variant-numeric: tabular-nums;
  text-align: center;
  pointer-events: none;
}

.mood strong {
  color: white;
}

.controls {
  position: relative;
  display: flex;
  flex-wrap: wrap;
  justify-content: center;
  gap: 0.5rem;
  padding: 0 0.75rem;
}

.controls button {
  min-height: 2.625rem;
  font-size: 1rem;
}

.app .controls button[aria-pressed="true"] {
  background: #bfeaf5;
  color: var(--ink);
}

.sound {
  position: absolute;
  top: 0.75rem;
  left: 0.75rem;
}

.hint {
  position: relative;
  margin: 0;
  padding: 0.75rem 1rem 1rem;
  color: #b5d3e8;
  text-align: center;
  text-wrap: balance;
}

.hint.refused {
  color: var(--sun);
}

.preview {
  fill: #ffffff30;
  stroke: white;
  stroke-width: 3;
  stroke-dasharray: 7 7;
  pointer-events: none;
}

.preview.peeling {
  fill: none;
  stroke: #ff8f7a;
}

/* The tools. */

.tools {
  grid-area: tools;
  display: flex;
  flex-direction: column;
  gap: 1rem;
  overflow-y: auto;
}

.panel {
  display: flex;
  flex-direction: column;
  gap: 0.75rem;
  padding: 0.875rem;
  border-radius: 18px;
  background: var(--panel);
}

.panel > h2 {
  display: flex;
  align-items: baseline;
  justify-content: space-between;
  margin: 0;
  font-size: 1rem;
}

.panel > h2 small {
  color: #9fbdd6;
  font-weight: 400;
  font-variant-numeric: tabular-nums;
}

.shelf {
  display: grid;
  grid-template-columns: repeat(3, minmax(0, 1fr));
  gap: 0.25rem;
}

.shelf button {
  display: flex;
  flex-direction: column;
  align-items: center;
  gap: 0.125rem;
  padding: 0.375rem 0.125rem;
  border-radius: 12px;
  font-size: 0.75rem;
}

.shelf button:hover {
  background: #ffffff14;
}

.shelf button[aria-pressed="true"] {
  background: #17507a;
  box-shadow: inset 0 0 0 2px var(--sun);
}

.shelf svg {
  width: 100%;
  max-width: 5.5rem;
  height: auto;
}

.sizer {
  display: grid;
  grid-template-columns: 4rem minmax(0, 1fr);
  align-items: center;
  gap: 0.5rem;
}

.eye-buttons {
  display: flex;
  flex-wrap: wrap;
  gap: 0.5rem;
}

.eye-buttons button {
  flex: auto;
}

.eye-buttons button:first-child {
  flex-basis: 100%;
}

.keys {
  padding: 0 0.875rem;
  border: 0;
  color: #9fbdd6;
  font-size: 0.8125rem;
}

/* The album. */

.album {
  grid-area: album;
  overflow-y: auto;
}

.album > footer {
  display: flex;
  align-items: center;
  justify-content: space-between;
  gap: 0.5rem;
  margin-top: auto;
  color: #9fbdd6;
  font-size: 0.8125rem;
}

.album > footer p {
  margin: 0;
}

.album > footer button {
  flex: none;
}

.cards {
  display: grid;
  grid-template-columns: repeat(auto-fill, minmax(5.5rem, 1fr));
  gap: 1rem 0.625rem;
  margin: 0;
  padding: 0.25rem 0 0;
  list-style: none;
}

.cards li {
  margin: 0;
}

.cards li:nth-child(odd) { --tilt: -2deg }
.cards li:nth-child(even) { --tilt: 1.5deg }
.cards li:nth-child(5n) { --tilt: 2.5deg }

.photo {
  position: relative;
  display: flex;
  flex-direction: column;
  width: 100%;
  padding: 5px 5px 0;
  border-radius: 5px;
  background: #fffaf0;
  color: var(--ink);
  box-shadow: 0 3px 10px #0008;
  rotate: var(--tilt);
  transition: box-shadow 0.4s, scale 0.2s;
}

button.photo:hover {
  z-index: 1;
  scale: 1.06;
}

.photo svg {
  width: 100%;
  height: auto;
  border-radius: 2px;
}

.photo .name {
  font-size: 0.71875rem;
  font-weight: 700;
  line-height: 2rem;
  letter-spacing: -0.02em;
  text-align: center;
  white-space: nowrap;
}

.photo .strength,
.photo .news {
  position: absolute;
  top: -0.5rem;
  right: -0.25rem;
  padding: 0 0.375rem;
  border-radius: 1rem;
  background: #bfeaf5;
  font-size: 0.75rem;
  font-weight: 700;
  line-height: 1.25rem;
}

.photo .news.first {
  background: var(--sun);
}

.photo.fresh {
  box-shadow: 0 0 0 3px var(--sun), 0 0 22px var(--sun);
}

.photo.missing {
  background: none;
  color: #9fbdd6;
  box-shadow: none;
  padding: 3px 3px 0;
  border: 2px dashed var(--panel-edge);
  rotate: none;
}

.missing .pose {
  opacity: 0.35;
}

.latest {
  --tilt: 5deg;
  position: absolute;
  top: 1.25rem;
  right: 1.25rem;
  width: 9.25rem;
  pointer-events: none;
}

@media (prefers-reduced-motion: no-preference) {
  .latest .photo {
    animation: snap 0.25s ease-out;
  }

  .speck {
    animation: sink 16s linear infinite;
  }
}

@keyframes sink {
  from { opacity: 0 }
  50% { opacity: 0.4 }
  to { opacity: 0; translate: 14px 130px }
}

@keyframes snap {
  from { scale: 1.25; rotate: -4deg }
}

/* The dialogs. */

dialog {
  background: var(--panel);
}

dialog.close-up {
  width: min(27rem, 100vw - 2rem);
  text-align: center;
}

.close-up > svg {
  display: block;
  width: auto;
  max-width: 100%;
  height: auto;
  max-height: 62dvh;
  margin-inline: auto;
}

.close-up > .pose {
  width: 12rem;
}

.close-up footer {
  justify-content: center;
}

/* The pad is as wide as it can be while the whole dialog still fits the window's height. */
dialog.sketch-pad {
  width: min(42rem, 100vw - 1rem, max(22rem, (100dvh - 18rem) * 4 / 3));
  max-width: none;
}

.sketch-pad > svg {
  display: block;
  width: 100%;
  border-radius: 14px;
  background: #12587c;
  touch-action: none;
  cursor: crosshair;
}

.sketch-pad footer {
  display: flex;
  flex-wrap: wrap;
  gap: 0.5rem;
}

.crayons {
  display: flex;
  justify-content: center;
  gap: min(0.75rem, 2vw);
}

.crayons button {
  flex: 0 1 2.25rem;
  min-width: 0;
  min-height: 0;
  height: auto;
  aspect-ratio: 1;
  border-radius: 50%;
  box-shadow: 0 0 0 1px #ffffff50;
}

.crayons button[aria-pressed="true"] {
  box-shadow: 0 0 0 3px var(--panel), 0 0 0 5px white;
}

/* On a tablet the album goes below, and on a phone everything is in one column. */

@media (width < 68rem) {
  .app {
    grid-template: "masthead tank" auto "tools tank" 1fr "album album" auto / 15.5rem minmax(0, 1fr);
    height: auto;
    min-height: 100dvh;
  }

  .tank {
    height: clamp(20rem, 100dvh - 2.5rem, 44rem);
  }

  .cards {
    grid-template-columns: repeat(6, minmax(0, 1fr));
  }
}

@media (width < 44rem) {
  .app {
    grid-template: "masthead" "tank" "tools" "album" / minmax(0, 1fr);
    gap: 0.75rem;
    padding: 0.75rem;
  }

  .googly {
    display: inline;
    font-size: 2rem;
  }

  .masthead .rest {
    font-size: 1.125rem;
  }

  .tank {
    height: auto;
  }

  .water {
    aspect-ratio: 1;
  }

  .latest {
    top: 0.875rem;
    right: 0.75rem;
    width: 5.75rem;
  }

  .latest .name {
    padding-block: 0.25rem;
    font-size: 0.625rem;
    line-height: 1.2;
    white-space: normal;
  }

  .shelf {
    grid-template-columns: repeat(6, minmax(0, 1fr));
    gap: 0;
  }

  .shelf button {
    font-size: 0.625rem;
  }

  .sketch-pad footer .primary {
    flex-basis: 100%;
  }

  .controls button {
    padding-inline: 0.625rem;
    font-size: 0.875rem;
  }

  .cards {
    grid-template-columns: repeat(3, minmax(0, 1fr));
  }
}
