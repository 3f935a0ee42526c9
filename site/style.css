@import "stet/look";
@import "./styles/frame.css";
@import "./styles/tank.css";
@import "./styles/bubbles.css";
@import "./styles/tools.css";
@import "./styles/album.css";
@import "./styles/dialogs.css";
@import "./styles/small_screens.css";

@palette { color: #ffd45e; gray: cool }

/* The page is always as dark as the deep sea. */
:root {
  --radius: 12px;
  --font-sans: ui-rounded, "SF Pro Rounded", Nunito, "Segoe UI", system-ui, sans-serif;
  --font-heading: var(--font-sans);
  --abyss: #061426;
  --panel: #0d2540;
  --panel-edge: #23476b;
  --sun: #ffd45e;
  --ink: #141b33;
}

body {
  background: var(--abyss);
}
