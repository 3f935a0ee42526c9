#!/usr/bin/env node
// Clicks and shakes the toy in real time, in a few small windows, with the browser's font set large.
import assert from "node:assert/strict";
import { test } from "node:test";
import { sleep, withTab } from "./support/chromium.mjs";
import { boxOf, coveredByBubbles } from "./support/tank.mjs";

const bareToast = { design: `{"figure":{"creature":"toast"},"face":{"eyes":[]}}` };

for (const fontSize of [24, 20]) {
  test(`at font size ${fontSize} in 568 by 320, the toy can be used`, () => withTab(async tab => {
    await tab.setWindow(fontSize, 568, 320);
    await tab.visit(bareToast);
    const stage = await tab.run(boxOf, "#stage");
    assert.ok(stage.width >= 150, `the stage is ${stage.width} across`);

    const toast = await tab.run(boxOf, "#stage .drawing");
    await tab.clickAt({ x: toast.x + toast.width / 2, y: toast.y + toast.height / 2 });
    assert.equal(await tab.run(() => document.querySelectorAll("#stage .eye").length), 1);
    for (const label of ["Shake", "Twirl", "Slow-mo"]) await tab.click(label);
    assert.ok(await tab.run(() => !!document.querySelector(".controls [aria-pressed=true]")));
  }));
}

for (const [fontSize, width, height] of [[20, 320, 568], [24, 390, 844]]) {
  test(`at ${fontSize} in ${width} by ${height}, bubbles cover nothing`, () => withTab(async tab => {
    await tab.setWindow(fontSize, width, height);
    await tab.visit(bareToast);
    await tab.run(() => {
      const slider = document.querySelector(".sizer input");
      slider.value = 30;
      slider.dispatchEvent(new Event("input", { bubbles: true }));
    });

    for (let eye = 0; eye < 8; eye++) await tab.click("Add an eye");
    const looks = [];
    while (looks.length < 60) {
      if (looks.length % 12 === 0) await tab.click("Shake");
      await sleep(200);
      looks.push(await tab.run(coveredByBubbles));
    }

    assert.ok(looks.some(look => look.bubbles > 0));
    assert.deepEqual(looks.flatMap(look => look.covered), []);
  }));
}
