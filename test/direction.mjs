#!/usr/bin/env node
// Each paragraph runs in the direction of its own first letter, where it's shown and where it's typed.
import { expect, withSite } from "./support/site.mjs";

const hebrew = "אני מעדיפה Tesla על BMW בעיר שלי!";
const english = "I mean it!";
const question = "האם לסגור את מרכז העיר?";

// Runs in the page. Gives the parts of a paragraph as they're drawn, from left to right.
function leftToRight(selector, paragraph, parts) {
  const element = [...document.querySelectorAll(selector)].find(it => (it.value ?? it.textContent).includes(paragraph));
  element.scrollIntoView({ block: "center" });

  function inText(offset) {
    const walk = document.createTreeWalker(element, NodeFilter.SHOW_TEXT);
    while (!walk.nextNode().data.includes(paragraph));
    const [range, at] = [new Range(), walk.currentNode.data.indexOf(paragraph) + offset];
    range.setStart(walk.currentNode, at);
    range.setEnd(walk.currentNode, at + 1);
    return range.getBoundingClientRect().x;
  }

  // A field has no ranges, so this looks for where a click would put the caret.
  function inField(offset) {
    const [box, at] = [element.getBoundingClientRect(), element.value.indexOf(paragraph) + offset];
    for (let y = box.top + 16; y < box.bottom; y += 8) {
      for (let x = box.left; x < box.right; x += 2) {
        if (document.caretPositionFromPoint(x, y)?.offset === at) return x;
      }
    }
  }

  const place = part => (element.value ? inField : inText)(paragraph.indexOf(part) + (part.length >> 1));
  const places = parts.map(part => [part, place(part)]).filter(([, x]) => x !== undefined);
  return places.sort((a, b) => a[1] - b[1]).map(([part]) => part);
}

async function expectOrder(tab, selector, paragraph, parts) {
  const drawn = await tab.run(leftToRight, selector, paragraph, parts);
  expect(drawn.join() === parts.join(), `in ${selector}, ${JSON.stringify(drawn)} should be ${JSON.stringify(parts)}`);
}

async function expectBoth(tab, selector) {
  const isField = await tab.run(selector => document.querySelector(selector).matches("textarea"), selector);
  await expectOrder(tab, selector, hebrew, [...(isField ? [] : ["!"]), "שלי", "BMW", "Tesla", "אני"]);
  await expectOrder(tab, selector, english, ["mean", "it", "!"]);
}

async function checkExamples({ tab, joined }) {
  const [ann, david, cy] = await Promise.all(["Ann", "דוד", "Cy"].map(joined));
  for (const [author, name, text] of [
    [ann, "Ann", `${hebrew}\n\n${english}`],
    [david, "דוד", `${hebrew}\n${english}`],
    [david, "דוד", `${english}\n${hebrew}`],
  ]) {
    const id = await author.open(question, text);
    for (const person of [author, cy]) await person.sit(id);
    await cy.post(id, "Why?", await author.post(id, text));

    await tab.visit(cy, "/");
    await expectOrder(tab, ".listing h2", question, ["?", "העיר", "האם"]);
    await expectBoth(tab, ".listing p");

    await tab.visit(cy, `/discussions/${id}`);
    await expectOrder(tab, "h1", question, ["?", "העיר", "האם"]);
    await tab.press("[aria-label^='Reply to']", ".replying");
    await tab.waitFor(".replying", name);
    await tab.type("#composer", text);
    for (const place of [".introduction", ".words", ".post .quote", ".replying", "#composer"]) {
      await expectBoth(tab, place);
    }

    await tab.visit(cy, "/new");
    await tab.type("form input", hebrew);
    await expectOrder(tab, "form input", hebrew, ["שלי", "BMW", "Tesla", "אני"]);
    await tab.type("form textarea", text);
    await expectBoth(tab, "form textarea");
  }
}

await withSite(checkExamples);
