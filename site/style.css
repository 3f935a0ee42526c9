@import "stet/look";
@import "./styles/frame.css";
@import "./styles/tank.css";
@import "./styles/bubbles.css";
@import "./styles/tools.css";
@import "./styles/album.css";
@import "./styles/dialogs.css";
@import "./styles/small_screens.css";

@palette { color: #ffd45e; gray: cool }

/* The page is always as dark as the deep sea. */
:root {
  --radius: 12px;
  --font-sans: ui-rounded, "SF Pro Rounded", Nunito, "Segoe UI", system-ui, sans-serif;
  --font-heading: var(--font-sans);
  --abyss: #061426;
  --panel: #0d2540;
  --panel-edge: #23476b;
  --sun: #ffd45e;
  --ink: #141b33;
}

/* The layouts need a window of 35.5 by 20 rem, either way up. So a large font is only followed as
   far as the window is still that. A media query's rem goes on being the browser's own. */
:root {
  font-size: clamp(min(16px, 100%), min(100svmax / 35.5, 100svmin / 20), 100%);
}

body {
  background: var(--abyss);
}
