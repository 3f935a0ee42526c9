/* The tank. */

.tank {
  --large-print-size: 9.25rem;
  --large-print-inset: 1.25rem;
  --print-size: var(--large-print-size);
  --print-inset: var(--large-print-inset);
  grid-area: tank;
  position: relative;
  isolation: isolate;
  display: grid;
  grid-template-rows: minmax(0, 1fr) auto auto auto;
  overflow: hidden;
  border-radius: 24px;
  background:
    radial-gradient(90% 55% at 50% -8%, #3fb6c9aa, transparent),
    linear-gradient(#0f5f80, #0b3a60 50%, #081f3f);
  user-select: none;
}

.scenery {
  position: absolute;
  inset: 0;
  z-index: -1;
}

.scenery > * {
  position: absolute;
}

.shafts {
  width: 100%;
  height: 100%;
  fill: #c4f4ff14;
  mask-image: linear-gradient(black, transparent 75%);
}

.speck {
  aspect-ratio: 1;
  border-radius: 50%;
  background: #c4f4ff;
  opacity: 0.25;
}

.floor {
  bottom: 0;
  width: 100%;
  height: 17rem;
}

.weed {
  fill: none;
  stroke: #0c4460;
  stroke-width: 13;
  stroke-linecap: round;
}

.rock {
  fill: #091d36;
}

/* The stage is the largest square that fits, and the figure may swing out past its edges. */
.water {
  position: relative;
  container-type: size;
  display: grid;
  justify-items: center;
}

.stage {
  width: min(100cqw, 100cqh);
  overflow: visible;
  touch-action: none;
  cursor: grab;
}

.stage.dragging {
  cursor: grabbing;
}

.mood {
  position: relative;
  margin: 0 0 0.75rem;
  color: #8fb4cf;
  font-size: 1.5rem;
  line-height: 2rem;
  font-variant-numeric: tabular-nums;
  text-align: center;
  pointer-events: none;
}

.mood strong {
  color: white;
}

.controls {
  position: relative;
  display: flex;
  flex-wrap: wrap;
  justify-content: center;
  gap: 0.5rem;
  padding: 0 0.75rem;
}

.controls button {
  min-height: 2.625rem;
  font-size: 1rem;
}

.app :is(.controls, .pupil-choice) button[aria-pressed="true"] {
  background: #bfeaf5;
  color: var(--ink);
}

.sound {
  position: absolute;
  top: 0.75rem;
  left: 0.75rem;
}

.hint {
  position: relative;
  margin: 0;
  padding: 0.75rem 1rem 1rem;
  color: #b5d3e8;
  text-align: center;
  text-wrap: balance;
}

.hint.notice {
  color: var(--sun);
}

.tie {
  fill: currentColor;
  opacity: 0.8;
}

.tie polyline {
  fill: none;
  stroke: currentColor;
  stroke-width: 10;
  stroke-linejoin: round;
}

.preview {
  fill: #ffffff30;
  stroke: white;
  stroke-width: 3;
  stroke-dasharray: 7 7;
  pointer-events: none;
}

.preview.peeling {
  fill: none;
  stroke: #ff8f7a;
}
