#!/usr/bin/env node
// Whatever someone writes is drawn only in its own space.
import { changes } from "./support/png.mjs";
import { desktop, expect, phone, withSite } from "./support/site.mjs";
import { tour } from "./support/tour.mjs";

const up = "\u0301\u0302\u0303";
const down = ["\u0316", "\u0331"];  // Some fonts stack only the second.

const isIn = (point, box) => box.left < point.x && point.x < box.right && box.top < point.y && point.y < box.bottom;

// The pixels that texts with a stack of marks are drawn on, found by making those texts clear.
async function inkOfStacks(tab) {
  const before = await tab.picture();
  await tab.run(() => {
    for (const walk = document.createTreeWalker(document.body, NodeFilter.SHOW_TEXT); walk.nextNode(); ) {
      if (/\p{M}{9}/u.test(walk.currentNode.data)) walk.currentNode.parentElement.style.webkitTextFillColor = "transparent";
    }
  });
  return changes(before, await tab.picture());
}

async function checkExamples({ tab, joined }) {
  const [ann, bo, cy, zed] = await Promise.all(["Ann", "Bo", "Cy", "Z" + up.repeat(33)].map(joined));
  const glitch = ("Z" + up.repeat(18)).repeat(54);
  const examples = {
    "54 stacks": id => bo.post(id, glitch),
    "one tall stack": id => bo.post(id, "Z" + up.repeat(300)),
    "stacks that go down": id => bo.post(id, down.map(mark => "Z" + mark.repeat(900)).join("")),
    "a quote": async id => cy.post(id, "What?", await bo.post(id, glitch)),
    "a name": id => zed.sit(id).then(() => zed.post(id, "Hello")),
  };

  for (const [name, write] of Object.entries(examples)) {
    const id = await ann.open("Ban cars?");
    for (const person of [ann, bo, cy]) await person.sit(id);
    await ann.post(id, "Cars make cities loud.\nWe could do without them.");
    await write(id);
    await ann.post(id, "As I was saying,\nwe could do without them.");

    for (const size of [desktop, phone]) {
      await tab.visit(cy, `/discussions/${id}`, size);
      const ink = await inkOfStacks(tab);
      const anns = await tab.run(() =>
        [...document.querySelectorAll(".post:has([aria-label='Reply to Ann'])")].map(it => it.getBoundingClientRect().toJSON()),
      );
      expect(anns.length === 2 && ink.length > 0, `${name}, ${size.width} wide: it should all be shown`);
      expect(!ink.some(point => anns.some(box => isIn(point, box))), `${name}, ${size.width} wide: it covers Ann's posts`);
    }
  }
}

// Runs in the page. Gives the box of each text with a stack, and the lines of all other text. A
// letter may lean a little to either side.
function spaces() {
  const [own, others] = [[], []];
  const widened = ({ left, right, top, bottom }, by) => ({ left: left - by, right: right + by, top, bottom });
  const boxOf = it => (getComputedStyle(it).display === "inline" ? boxOf(it.parentElement) : it);
  const dialog = document.querySelector("dialog[open]");
  for (const walk = document.createTreeWalker(document.body, NodeFilter.SHOW_TEXT); walk.nextNode(); ) {
    const [node, range] = [walk.currentNode, new Range()];
    const lean = 0.3 * parseFloat(getComputedStyle(node.parentElement).fontSize);
    range.selectNode(node);
    if (/\p{M}{9}/u.test(node.data)) {
      const { left, right, top, bottom } = boxOf(node.parentElement).getBoundingClientRect();
      own.push(widened({ left, right, top: Math.floor(top), bottom: Math.ceil(bottom) }, lean));
    } else if (!dialog || dialog.contains(node)) {
      others.push(...[...range.getClientRects()].map(line => widened(line, -lean)));
    }
  }
  return { own, others };
}

// Everyone stacks marks, in each direction that one can go.
function checkNothingSpills(site) {
  const stacks = count => [up, ...down, "\u031b", "\u0489"].map(marks => "Z" + marks.repeat(count / marks.length)).join("");
  const write = { name: () => stacks(18), topic: () => stacks(21), text: () => `${stacks(90)}\n${stacks(90)}` };
  return tour(site, write, async screen => {
    const ink = await inkOfStacks(site.tab);
    const { own, others } = await site.tab.run(spaces);
    const stray = ink.filter(point => !own.some(box => isIn(point, box)) || others.some(box => isIn(point, box)));
    expect(ink.length > 0, `${screen}: nothing is drawn`);
    expect(stray.length === 0, `${screen}: ${stray.length} pixels are out of place, from ${JSON.stringify(stray[0])}`);
  });
}

for (const check of [checkExamples, checkNothingSpills]) await withSite(check);
