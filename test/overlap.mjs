#!/usr/bin/env node
// Whatever someone writes is drawn only in its own space, and ordinary accents show whole.
import { changes } from "./support/png.mjs";
import { desktop, expect, phone, withSite } from "./support/site.mjs";

const up = "\u0301\u0302\u0303";
const down = "\u0316";

const isIn = (point, box) => box.left < point.x && point.x < box.right && box.top < point.y && point.y < box.bottom;

// The pixels that texts with a stack of marks are drawn on, found by making those texts clear.
async function inkOfStacks(tab) {
  const before = await tab.picture();
  await tab.run(() => {
    for (const walk = document.createTreeWalker(document.body, NodeFilter.SHOW_TEXT); walk.nextNode(); ) {
      if (/\p{M}{9}/u.test(walk.currentNode.data)) walk.currentNode.parentElement.style.webkitTextFillColor = "transparent";
    }
  });
  return changes(before, await tab.picture());
}

async function checkExamples({ tab, joined }) {
  const [ann, bo, cy, zed] = await Promise.all(["Ann", "Bo", "Cy", "Z" + up.repeat(33)].map(joined));
  const glitch = ("Z" + up.repeat(18)).repeat(54);
  const examples = {
    "54 stacks": id => bo.post(id, glitch),
    "one tall stack": id => bo.post(id, "Z" + up.repeat(300)),
    "stacks that go down": id => bo.post(id, ("Z" + down.repeat(296)).repeat(10)),
    "a quote": async id => cy.post(id, "What?", await bo.post(id, glitch)),
    "a name": id => zed.sit(id).then(() => zed.post(id, "Hello")),
  };

  for (const [name, write] of Object.entries(examples)) {
    const id = await ann.open("Ban cars?");
    for (const person of [ann, bo, cy]) await person.sit(id);
    await ann.post(id, "Cars make cities loud.\nWe could do without them.");
    await write(id);
    await ann.post(id, "As I was saying,\nwe could do without them.");

    for (const size of [desktop, phone]) {
      await tab.visit(cy, `/discussions/${id}`, size);
      const ink = await inkOfStacks(tab);
      const anns = await tab.run(() =>
        [...document.querySelectorAll(".post:has([aria-label='Reply to Ann'])")].map(it => it.getBoundingClientRect().toJSON()),
      );
      expect(anns.length === 2 && ink.length > 0, `${name}, ${size.width} wide: it should all be shown`);
      expect(!ink.some(point => anns.some(box => isIn(point, box))), `${name}, ${size.width} wide: it covers Ann's posts`);
    }
  }
}

await withSite(checkExamples);
