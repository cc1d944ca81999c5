#!/usr/bin/env node
// Each paragraph runs in the direction of its own first letter, where it's shown and where it's typed.
import { expect, withSite } from "./support/site.mjs";
import { tour } from "./support/tour.mjs";

const hebrew = "אני מעדיפה Tesla על BMW בעיר שלי!";
const english = "I mean it!";
const question = "האם לסגור את מרכז העיר?";

// Runs in the page. Gives the parts of a paragraph as they're drawn, from left to right.
function leftToRight(selector, paragraph, parts) {
  const element = [...document.querySelectorAll(selector)].find(it => (it.value ?? it.textContent).includes(paragraph));
  element.scrollIntoView({ block: "center" });

  function inText(offset) {
    const walk = document.createTreeWalker(element, NodeFilter.SHOW_TEXT);
    while (!walk.nextNode().data.includes(paragraph));
    const [range, at] = [new Range(), walk.currentNode.data.indexOf(paragraph) + offset];
    range.setStart(walk.currentNode, at);
    range.setEnd(walk.currentNode, at + 1);
    return range.getBoundingClientRect().x;
  }

  // A field has no ranges, so this looks for where a click would put the caret.
  function inField(offset) {
    const [box, at] = [element.getBoundingClientRect(), element.value.indexOf(paragraph) + offset];
    for (let y = box.top + 16; y < box.bottom; y += 8) {
      for (let x = box.left; x < box.right; x += 2) {
        if (document.caretPositionFromPoint(x, y)?.offset === at) return x;
      }
    }
  }

  const place = part => (element.value ? inField : inText)(paragraph.indexOf(part) + (part.length >> 1));
  const places = parts.map(part => [part, place(part)]).filter(([, x]) => x !== undefined);
  return places.sort((a, b) => a[1] - b[1]).map(([part]) => part);
}

async function expectOrder(tab, selector, paragraph, parts) {
  const drawn = await tab.run(leftToRight, selector, paragraph, parts);
  expect(drawn.join() === parts.join(), `in ${selector}, ${JSON.stringify(drawn)} should be ${JSON.stringify(parts)}`);
}

async function expectBoth(tab, selector) {
  const isField = await tab.run(selector => document.querySelector(selector).matches("textarea"), selector);
  await expectOrder(tab, selector, hebrew, [...(isField ? [] : ["!"]), "שלי", "BMW", "Tesla", "אני"]);
  await expectOrder(tab, selector, english, ["mean", "it", "!"]);
}

async function checkExamples({ tab, joined }) {
  const [ann, david, cy] = await Promise.all(["Ann", "דוד", "Cy"].map(joined));
  for (const [author, name, text] of [
    [ann, "Ann", `${hebrew}\n\n${english}`],
    [david, "דוד", `${hebrew}\n${english}`],
    [david, "דוד", `${english}\n${hebrew}`],
  ]) {
    const id = await author.open(question, text);
    for (const person of [author, cy]) await person.sit(id);
    await cy.post(id, "Why?", await author.post(id, text));

    await tab.visit(cy, "/");
    await expectOrder(tab, ".listing h2", question, ["?", "העיר", "האם"]);
    await expectBoth(tab, ".listing p");

    await tab.visit(cy, `/discussions/${id}`);
    await expectOrder(tab, "h1", question, ["?", "העיר", "האם"]);
    await tab.press("[aria-label^='Reply to']", ".replying");
    await tab.waitFor(".replying", name);
    await tab.type("#composer", text);
    for (const place of [".introduction", ".words", ".post .quote", ".replying", "#composer"]) {
      await expectBoth(tab, place);
    }

    await tab.visit(cy, "/new");
    await tab.type("form input", hebrew);
    await expectOrder(tab, "form input", hebrew, ["שלי", "BMW", "Tesla", "אני"]);
    await tab.type("form textarea", text);
    await expectBoth(tab, "form textarea");
  }
}

// Runs in the page. Each of `paragraphs` has to be drawn as it would be by itself, and on any line
// they and the page's own words have to follow each other from left to right.
function findDisorder(paragraphs) {
  const [faults, found] = [[], []];
  const root = document.querySelector("dialog[open]") ?? document.body;

  function boxes(node, from, to) {
    const all = [];
    for (let at = from; at < to; at++) {
      const range = new Range();
      range.setStart(node, at);
      range.setEnd(node, at + 1);
      if (/[\p{L}\p{N}\p{P}]/u.test(node.data[at])) all.push(range.getBoundingClientRect());
    }
    return all;
  }

  function byItself(text) {
    const alone = Object.assign(document.createElement("pre"), { dir: "auto", textContent: text });
    alone.style.whiteSpace = "pre";
    root.append(alone);
    const all = boxes(alone.firstChild, 0, text.length);
    alone.remove();
    return all;
  }

  const shareALine = (a, b) => Math.abs(a.bottom - b.bottom) < 6;
  const blockOf = it => (/^(inline|inline-block|contents)$/.test(getComputedStyle(it).display) ? blockOf(it.parentElement) : it);
  const pieces = new RegExp(`${paragraphs.map(it => it.replace(/[?.()]/g, "\\$&")).join("|")}|[^]`, "gu");
  let last;
  for (const walk = document.createTreeWalker(root, NodeFilter.SHOW_TEXT); walk.nextNode(); ) {
    const [node, block] = [walk.currentNode, blockOf(walk.currentNode.parentElement)];
    if (!block.checkVisibility() || block.closest("textarea, .avatar")) continue;
    for (const { 0: text, index } of node.data.matchAll(pieces)) {
      const drawn = boxes(node, index, index + text.length);
      if (drawn.length === 0) continue;
      if (last?.block === block && last.drawn.some(a => drawn.some(b => shareALine(a, b) && a.x > b.x))) {
        faults.push(`out of order: ${block.textContent}`);
      }

      last = { block, drawn };
      if (!paragraphs.includes(text)) continue;
      found.push(text);
      const alone = byItself(text);
      const agrees = (i, j) => !shareALine(drawn[i], drawn[j]) || drawn[i].x < drawn[j].x === alone[i].x < alone[j].x;
      if (!drawn.every((_, i) => drawn.every((_, j) => agrees(i, j)))) faults.push(`turned around: ${text}`);
    }
  }

  return { faults: [...new Set(faults)], found };
}

// Everyone writes a random mix of scripts, numbers and punctuation.
async function checkEveryScreen(site, seed) {
  const pick = choices => choices[(seed = (seed * 48_271) % 2_147_483_647) % choices.length];
  const words = ["שלום", "עיר", "دار", "Tesla", "vans", "42", "(7)"];
  const unseen = new Set();
  const paragraphs = [];

  // The number tells it from the rest.
  function paragraph(extras = []) {
    const text = `${pick(words)} ${pick([...words, ...extras])} ${100 + paragraphs.length} ${pick(words)}${pick(["!", "?", " עם", " go"])}`;
    paragraphs.push(text);
    unseen.add(text);
    return text;
  }

  // Only these may have characters that end an isolate or override the direction.
  const text = () => [1, 2, 3].map(() => paragraph(["\u2069\u202e", "\u202b"])).join("\n");
  await tour(site, { name: paragraph, topic: paragraph, text }, async screen => {
    const { faults, found } = await site.tab.run(findDisorder, paragraphs);
    for (const fault of faults) expect(false, `${screen}: ${fault}`);
    for (const text of found) unseen.delete(text);
  });
  expect(unseen.size === 0, `never shown: ${[...unseen]}`);
}

await withSite(checkExamples);
for (const seed of [1, 2, 3]) await withSite(site => checkEveryScreen(site, seed));
