/* The speech bubbles. They lie over the water, where the stage is 100cqmin square. */

.bubbles {
  --margin: 0.25rem;
  --sound-corner: 3.75rem;
  --print-margin: 0.75rem;
  --print-width: calc(var(--print-size) + var(--print-inset) + var(--print-margin));
  --print-height: calc(var(--print-size) + var(--print-inset) + 2.5rem);

  /* A bubble's size without its tail. These are counts of ems, so that a length can be divided by
     them to give the size of text that fits it. */
  --body-width-ems: 8.75;
  --body-height-ems: 4.375;

  position: absolute;
  inset: 0;
  z-index: 1;
  font-size: min(6.5cqmin, var(--largest-text), clamp(0.8125rem, 3cqmin, 1.0625rem));
  pointer-events: none;
}

/* A bubble's box includes its tail. Each placing, below, gives its size, its lane and where it wants
   to be, and it goes as near there as it can without leaving the lane. */
.bubble {
  --tail: calc(var(--tail-ems) * 1em);
  --height: min(100cqmin / var(--lanes) - 1px, var(--wanted-height));
  --lane-height: calc((100cqmin - var(--lanes-top)) / var(--lanes));
  --lane-top: calc(var(--lanes-top) + var(--lane) * var(--lane-height));
  --top: clamp(var(--lane-top) + 0.5px, var(--wanted-top), var(--lane-top) + var(--lane-height) - var(--height) - 0.5px);

  /* One that's level with the Sound button or the print keeps out of that corner. Multiplying by 999
     turns "it begins above the corner's end" into the corner's whole width. */
  --left-margin: clamp(var(--margin), (var(--sound-corner) - var(--top)) * 999, var(--sound-corner));
  --right-margin: clamp(var(--margin), (var(--print-height) - var(--top)) * 999, var(--print-width));
  --left: clamp(var(--left-margin), var(--wanted-left), 100cqw - var(--right-margin) - var(--width));

  position: absolute;
  top: var(--top);
  left: var(--left);
  width: var(--width);
  height: var(--height);
  color: hsl(var(--hue) 70% 55%);
}

.bubble .tail {
  position: absolute;
  background: currentColor;
}

.bubble p {
  display: grid;
  grid-template: auto minmax(0, 1fr) / minmax(0, 1fr) auto;
  place-items: center;
  column-gap: 0.25em;
  height: 100%;
  margin: 0;
  padding: 0.3125em 0.5em 0.125em;
  border: 2px solid;
  border-radius: 0.875em;
  background: #fffaf0;
  line-height: 1.25;
}

.bubble strong {
  grid-column: 1 / -1;
  color: var(--ink);
  font-weight: 700;
}

.bubble span {
  color: var(--ink);
}

.bubble .still {
  width: 100%;
  height: 100%;
}

/* In a narrow tank a bubble is just above or below its face. */
@container (width < 600px) {
  /* The text is small enough for a bubble to fit between the Sound button and the print. */
  .bubbles {
    --tail-ems: 0.5;
    --largest-text: calc((100cqw - var(--sound-corner) - var(--print-width)) / var(--body-width-ems));
  }

  .bubble {
    --width: calc(var(--body-width-ems) * 1em);
    --wanted-height: calc(var(--body-height-ems) * 1em + var(--tail));
    --lanes-top: 0px;
    --tip-x: calc(50cqw + (var(--narrow-x) - 0.5) * 100cqmin);
    --tip-y: calc(var(--narrow-y) * 100cqmin);
    --wanted-top: calc(var(--tip-y) - var(--height));
    --wanted-left: calc(var(--tip-x) - 1.5em);

    padding: 0 0 var(--tail);
  }

  .bubble.narrow-below {
    --wanted-top: var(--tip-y);

    padding: var(--tail) 0 0;
  }

  .bubble.narrow-leans-left {
    --wanted-left: calc(var(--tip-x) + 1.5em - var(--width));
  }

  .bubble .tail {
    bottom: 0;
    left: clamp(0.75em, var(--tip-x) - var(--left) - 0.5em, 100% - 1.75em);
    width: 1em;
    height: calc(var(--tail) + 1px);
    clip-path: polygon(0 0, 100% 0, 50% 100%);
  }

  .bubble.narrow-below .tail {
    top: 0;
    rotate: 180deg;
  }
}

/* In a wide tank a bubble is out at one side. Each side's lanes begin below its corner if there's
   room, and they can't meet the other side's. */
@container (width >= 600px) {
  /* The text is small enough for two to fit beside the large print, with a margin for each. That
     also leaves them room between the small print and the Sound button. */
  .bubbles {
    --tail-ems: 1;
    --large-print-width: calc(var(--large-print-size) + var(--large-print-inset) + var(--print-margin));
    --room-for-two: calc(100cqw - var(--large-print-width) - 2 * var(--margin));
    --largest-text: calc(var(--room-for-two) / (2 * (var(--body-width-ems) + var(--tail-ems))));
  }

  .bubble {
    --width: calc(var(--body-width-ems) * 1em + var(--tail));
    --wanted-height: calc(var(--body-height-ems) * 1em);
    --corner: var(--print-height);
    --lanes-top: min(var(--corner), 100cqmin - var(--lanes) * (var(--height) + 1px));
    --face-x: calc(50cqw + (var(--wide-x) - 0.5) * 100cqmin);
    --face-y: calc(var(--wide-y) * 100cqmin);
    --wanted-top: calc(var(--face-y) - var(--height) / 2);
    --wanted-left: 100cqw;
    --root: calc(var(--tail) + 0.5em);

    /* The way from the tail's root to the face. Steeper than 45 degrees, the bubble would hide it. */
    --down: calc(var(--face-y) - var(--top) - var(--height) / 2);
    --least-across: max(var(--down), -1 * var(--down));
    --across: min(var(--face-x) - var(--left) - var(--root), -1 * var(--least-across));

    padding: 0 0 0 var(--tail);
  }

  .bubble.wide-at-left {
    --corner: var(--sound-corner);
    --wanted-left: 0px;
    --root: calc(var(--width) - var(--tail) - 0.5em);
    --across: max(var(--face-x) - var(--left) - var(--root), var(--least-across));

    padding: 0 var(--tail) 0 0;
  }

  /* The tail turns about its root, which is half an em inside the bubble, and only its tip shows. */
  .bubble .tail {
    z-index: -1;
    inset: calc(50% - 1em) auto auto calc(var(--root) - 0.5em);
    width: 2em;
    height: 2em;
    clip-path: polygon(0 0, 100% 50%, 0 100%);
    transform-origin: 0.5em 50%;
    rotate: atan2(var(--down), var(--across));
  }
}
