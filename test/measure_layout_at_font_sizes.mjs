#!/usr/bin/env node
// Measures a page that's held still, at font sizes from 16 to 24, in many windows from 568 by 320 or
// 320 by 568 up.
import assert from "node:assert/strict";
import { test } from "node:test";
import { sleep, withTab } from "./support/chromium.mjs";

// To try others, give them as arguments.
const fontSizes = process.argv.length > 2 ? process.argv.slice(2).map(Number) : [16, 18, 20, 24];

// A layout is tightest in the least windows and just beside a size where it changes, which is
// counted in the browser's font size. Between those, some are spread evenly.
function windows(fontSize) {
  const beside = rems => rems.map(rem => Math.ceil(rem * fontSize)).flatMap(it => [it - 1, it]);
  const widths = [320, 568, 640, ...beside([20, 35.5, 44, 68]), 80 * fontSize];
  const heights = [320, 568, ...beside([36, 40, 44]), 20 * fontSize];
  const spread = Array.from({ length: 20 }, (_, i) => i * 9 + fontSize)
    .map(i => [320 + i * 389 % 1300, 320 + i * 233 % 700]);
  return [...widths.flatMap(width => heights.map(height => [width, height])), ...spread]
    .filter(size => Math.min(...size) >= 320 && Math.max(...size) >= 568);
}

// Toast with two eyes that are rolled up. Exasperation is the longest name.
const eyes = [-50, 50].map(x => ({
  socket: { x, y: -40, radius: 40 },
  pupil: { place: { x: 0, y: -0.4799 }, roll: 0 },
}));
const exasperated = { design: JSON.stringify({ figure: { creature: "toast" }, face: { eyes } }) };

// This runs in the page. It moves a copy of the one bubble to the extremes of every lane.
function faultsInLayout() {
  const boxes = selector =>
    [...document.querySelectorAll(selector)].map(it => it.getBoundingClientRect());
  const overlap = (a, b) =>
    a.left < b.right && b.left < a.right && a.top < b.bottom && b.top < a.bottom;
  const within = (a, b) =>
    a.left >= b.left && a.right <= b.right && a.top >= b.top && a.bottom <= b.bottom;
  const faults = new Set();
  const expect = (isRight, fault) => isRight || faults.add(fault);

  const [[tank], [stage], page] = [boxes(".tank"), boxes("#stage"), document.documentElement];
  expect(stage.width >= 150 && Math.abs(stage.width - stage.height) < 1, "the stage is too small");
  expect(page.scrollWidth <= page.clientWidth, "the page scrolls sideways");
  expect(boxes(".tank button").every(it => within(it, tank)), "a button is cut off");

  const pad = boxes("#pad, .sketch-pad p, .sketch-pad button");
  const sight = new DOMRect(0, 0, innerWidth, innerHeight);
  const [dialog] = boxes("dialog");
  if (innerWidth >= 568) {
    expect(pad.every(it => within(it, sight) && within(it, dialog)), "the pad is cut off");
  }

  const others = boxes(".tank button, .latest .photo, .latest .news, .mood");
  const bubble = document.querySelector(".bubble"), placed = [];
  for (const lane of [0, 1, 2, 3]) {
    for (const [x, y] of [[0, 0], [0, 1], [1, 0], [1, 1]]) {
      const perch = { lane, "narrow-x": x, "narrow-y": y, "wide-x": x, "wide-y": y };
      for (const [name, value] of Object.entries(perch)) {
        bubble.style.setProperty(`--${name}`, value);
      }

      for (const classes of ["", "narrow-below narrow-leans-left wide-at-left"]) {
        bubble.className = `bubble ${classes}`;
        const box = bubble.getBoundingClientRect();
        expect(within(box, tank), "a bubble is out of the tank");
        expect(!others.some(it => overlap(it, box)), "a bubble is over the print or a button");
        expect(placed.every(it => it.lane === lane || !overlap(it.box, box)), "bubbles overlap");
        const contents = boxes(".bubble p > *");
        expect(contents.every(it => within(it, box) && it.height >= 14), "a bubble can't be read");

        // The higher lanes may be level with a corner, where a bubble stands further in.
        const margin = Math.min(box.left - tank.left, tank.right - box.right);
        expect(tank.width < 600 || lane < 3 || margin <= 8, "a bubble isn't at the side");
        placed.push({ lane, box });
      }
    }
  }

  return [...faults];
}

// A touch screen has taller buttons, and a mouse has scroll bars.
for (const [device, hasTouch] of [["a mouse", false], ["a touch screen", true]]) {
  test(`the layout holds with ${device}`, () => withTab(async tab => {
    await tab.send("Emulation.setTouchEmulationEnabled", { enabled: hasTouch });
    await tab.send("Emulation.setScrollbarsHidden", { hidden: hasTouch });
    await tab.send("Emulation.setEmulatedMedia", {
      features: [{ name: "prefers-reduced-motion", value: "reduce" }],
    });

    // The page gets three frames, a millisecond apart, and its bubble and print never time out.
    await tab.send("Page.enable");
    await tab.send("Page.addScriptToEvaluateOnNewDocument", { source: `{
      const later = setTimeout;
      let frames = 0;
      setTimeout = (call, delay) => delay > 500 ? 0 : later(call, delay);
      requestAnimationFrame = call => frames < 3 ? later(call, 0, ++frames) : 0;
    }` });

    await tab.setWindow(16, 1366, 768);
    await tab.visit(exasperated);
    await tab.click("Draw your own");
    await sleep(500);
    const faults = [];
    for (const fontSize of fontSizes) {
      for (const [width, height] of windows(fontSize)) {
        await tab.setWindow(fontSize, width, height);
        const found = await tab.run(faultsInLayout);
        faults.push(...found.map(fault => `${fontSize} in ${width} by ${height}: ${fault}`));
      }
    }

    assert.equal(faults.length, 0, faults.join("\n"));
  }));
}
