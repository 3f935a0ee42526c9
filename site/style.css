@import "stet/look";

@palette { color: #ffd45e; gray: cool }

/* The page is always as dark as the deep sea. */
:root {
  --radius: 12px;
  --font-sans: ui-rounded, "SF Pro Rounded", Nunito, "Segoe UI", system-ui, sans-serif;
  --font-heading: var(--font-sans);
  --abyss: #061426;
  --panel: #0d2540;
  --panel-edge: #23476b;
  --sun: #ffd45e;
  --ink: #141b33;
}

body {
  background: var(--abyss);
}

/* The frame. */

.app {
  display: grid;
  grid-template: "masthead tank album" auto "tools tank album" minmax(0, 1fr) / 15.5rem minmax(0, 1fr) 21rem;
  gap: 1rem 1.25rem;
  height: 100dvh;
  min-height: 36rem;
  padding: 1.25rem;
  background: var(--abyss);
}

.masthead {
  grid-area: masthead;
}

/* The tank. */

.tank {
  grid-area: tank;
  position: relative;
  isolation: isolate;
  display: grid;
  grid-template-rows: minmax(0, 1fr) auto;
  overflow: hidden;
  border-radius: 24px;
  background:
    radial-gradient(90% 55% at 50% -8%, #3fb6c9aa, transparent),
    linear-gradient(#0f5f80, #0b3a60 50%, #081f3f);
  user-select: none;
}

/* The stage is the largest square that fits, and the figure may swing out past its edges. */
.water {
  container-type: size;
  display: grid;
  justify-items: center;
}

.stage {
  width: min(100cqw, 100cqh);
  overflow: visible;
  touch-action: none;
  cursor: grab;
}

.stage.dragging {
  cursor: grabbing;
}

.controls {
  position: relative;
  display: flex;
  flex-wrap: wrap;
  justify-content: center;
  gap: 0.5rem;
  padding: 0 0.75rem 1rem;
}
