/* The speech bubbles. They lie over the water, where the stage is 100cqmin square. */

.bubbles {
  --sound-corner: 3.75rem;
  --print-width: calc(var(--print-size) + var(--print-inset) + 0.75rem);
  --print-height: calc(var(--print-size) + var(--print-inset) + 2.5rem);

  /* The text is small enough for a bubble to fit between the Sound button and the print. */
  --largest-text: calc((100cqw - var(--sound-corner) - var(--print-width)) / 8.75);

  position: absolute;
  inset: 0;
  z-index: 1;
  font-size: min(6.5cqmin, var(--largest-text), clamp(0.8125rem, 3cqmin, 1.0625rem));
  pointer-events: none;
}

/* A bubble's box includes its tail. It goes as near to the tip as it can without leaving its lane. */
.bubble {
  --lane-height: calc(100cqmin / var(--lanes));
  --width: 8.75em;
  --height: min(var(--lane-height) - 1px, 4.875em);
  --tail: 0.5em;
  --tip-x: calc(50cqw + (var(--x) - 0.5) * 100cqmin);
  --tip-y: calc(var(--y) * 100cqmin);
  --wanted-top: calc(var(--tip-y) - var(--height));
  --wanted-left: calc(var(--tip-x) - 1.5em);
  --lane-top: calc(var(--lane) * var(--lane-height));
  --top: clamp(var(--lane-top) + 0.5px, var(--wanted-top), var(--lane-top) + var(--lane-height) - var(--height) - 0.5px);

  /* One that's level with the Sound button or the print keeps out of that corner. Multiplying by 999
     turns "it begins above the corner's end" into the corner's whole width. */
  --left-margin: clamp(0.25rem, (var(--sound-corner) - var(--top)) * 999, var(--sound-corner));
  --right-margin: clamp(0.25rem, (var(--print-height) - var(--top)) * 999, var(--print-width));
  --left: clamp(var(--left-margin), var(--wanted-left), 100cqw - var(--right-margin) - var(--width));

  position: absolute;
  top: var(--top);
  left: var(--left);
  width: var(--width);
  height: var(--height);
  padding-bottom: var(--tail);
  color: hsl(var(--hue) 70% 55%);
}

.bubble.below {
  --wanted-top: var(--tip-y);
  padding: var(--tail) 0 0;
}

.bubble.leans-left {
  --wanted-left: calc(var(--tip-x) + 1.5em - var(--width));
}

.bubble .tail {
  position: absolute;
  bottom: 0;
  left: clamp(0.75em, var(--tip-x) - var(--left) - 0.5em, 100% - 1.75em);
  width: 1em;
  height: calc(var(--tail) + 1px);
  background: currentColor;
  clip-path: polygon(0 0, 100% 0, 50% 100%);
}

.bubble.below .tail {
  top: 0;
  rotate: 180deg;
}

.bubble p {
  display: grid;
  grid-template: auto minmax(0, 1fr) / minmax(0, 1fr) auto;
  place-items: center;
  column-gap: 0.25em;
  height: 100%;
  margin: 0;
  padding: 0.3125em 0.5em 0.125em;
  border: 2px solid;
  border-radius: 0.875em;
  background: #fffaf0;
  line-height: 1.25;
}

.bubble strong {
  grid-column: 1 / -1;
  color: var(--ink);
  font-weight: 700;
}

.bubble span {
  color: var(--ink);
}

.bubble .still {
  width: 100%;
  height: 100%;
}

/* In a wide tank a bubble is out at one side. Each side's lanes begin below its corner if there's
   room, and they can't meet the other side's. */
@container (width >= 600px) {
  /* Two fit side by side, even beside the large print, or between the small one and Sound. */
  .bubbles {
    --largest-text: calc((100cqw - 11.75rem) / (2 * 9.75));
  }

  .bubbles .bubble {
    --width: calc(8.75em + var(--tail));
    --height: min(100cqmin / var(--lanes) - 1px, 4.375em);
    --tail: 1em;
    --corner: var(--print-height);
    --lanes-top: min(var(--corner), 100cqmin - var(--lanes) * (var(--height) + 1px));
    --lane-height: calc((100cqmin - var(--lanes-top)) / var(--lanes));
    --lane-top: calc(var(--lanes-top) + var(--lane) * var(--lane-height));
    --face-y: calc(var(--middle-y) * 100cqmin);
    --wanted-top: calc(var(--face-y) - var(--height) / 2);
    --wanted-left: 100cqw;
    --root: calc(var(--tail) + 0.5em);

    /* The way from the tail's root to the face. Steeper than 45 degrees, the bubble would hide it. */
    --down: calc(var(--face-y) - var(--top) - var(--height) / 2);
    --least-across: max(var(--down), -1 * var(--down));
    --across: min(var(--tip-x) - var(--left) - var(--root), -1 * var(--least-across));

    padding: 0 0 0 var(--tail);
  }

  .bubbles .bubble.goes-left {
    --corner: var(--sound-corner);
    --wanted-left: 0px;
    --root: calc(var(--width) - var(--tail) - 0.5em);
    --across: max(var(--tip-x) - var(--left) - var(--root), var(--least-across));

    padding: 0 var(--tail) 0 0;
  }

  /* The tail turns about its root, which is half an em inside the bubble, and only its tip shows. */
  .bubbles .bubble .tail {
    z-index: -1;
    inset: calc(50% - 1em) auto auto calc(var(--root) - 0.5em);
    width: 2em;
    height: 2em;
    clip-path: polygon(0 0, 100% 50%, 0 100%);
    transform-origin: 0.5em 50%;
    rotate: atan2(var(--down), var(--across));
  }
}
