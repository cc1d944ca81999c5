#!/usr/bin/env node
// Ordinary accents show whole, though what someone writes is kept to its own space.
import { changes } from "./support/png.mjs";
import { expect, withSite } from "./support/site.mjs";
import { tour } from "./support/tour.mjs";

// Nothing may look different once what's around these words has stopped cutting them off.
function checkNothingIsCut(site) {
  const words = () => "Ở đây, Tiếng Việt ỂỖẴ שָׁלוֹם";
  return tour(site, { name: words, topic: words, text: () => `${words()}\n${words()}` }, async screen => {
    const before = await site.tab.picture();
    await site.tab.run(() => {
      for (const element of document.querySelectorAll("*")) element.style.clipPath = "none";
      for (const element of document.querySelectorAll(".phrase, .passage, .excerpt, .account-link *")) element.style.overflow = "visible";
    });
    const cut = changes(before, await site.tab.picture());
    expect(cut.length === 0, `${screen}: ${cut.length} pixels are cut off, from ${JSON.stringify(cut[0])}`);
  });
}

await withSite(checkNothingIsCut);
