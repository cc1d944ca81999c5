// Puts people's writing in every place that shows any, and then visits each screen.
import { desktop, phone } from "./site.mjs";

// `write` makes each name, topic and longer text. `look` is called with each screen's name.
export async function tour({ tab, admin, joined }, write, look) {
  const [hana, ann, bo, cy, di, ed, flo] = await Promise.all(Array.from({ length: 7 }, () => joined(write.name())));

  async function fullPanel() {
    const id = await hana.open(write.topic(), write.text());
    for (const person of [ann, bo, cy, di]) await person.sit(id);
    return id;
  }

  // Ed has replaced Ann, and Flo is called to Bo's chair.
  const busy = await fullPanel();
  const first = await ann.post(busy, write.text());
  await bo.post(busy, write.text(), await ann.post(busy, write.text(), first));
  await hana.call("posts/remove", { id: busy, number: await bo.post(busy, "Never shown") });
  await ed.sit(busy);
  for (const person of [flo, ann]) await person.call("chairs/join_line", { id: busy });

  const [asked, closed] = [await fullPanel(), await fullPanel()];
  await ed.call("chairs/join_line", { id: asked, is_asking: true });
  await hana.call("discussions/close", { id: closed });

  // Each has what to wait for, and may have a button that brings that.
  const screens = [
    ["the lobby", flo, "/", ".cue"],
    ["a call", flo, `/discussions/${busy}`, ".can-sit"],
    ["a reply", bo, `/discussions/${busy}`, ".replying", "[aria-label^='Reply to']"],
    ["a removal", hana, `/discussions/${busy}`, "dialog[open]", "[aria-label^='Remove']"],
    ["a warning", ann, `/discussions/${asked}`, ".alert"],
    ["the cast", ann, `/discussions/${closed}`, ".cast"],
    ["the people", admin, "/people", ".list"],
  ];
  for (const [name, reader, path, sign, button] of screens) {
    for (const size of [desktop, phone]) {
      await tab.visit(reader, path, size);
      if (size === phone && (await tab.has(".fold"))) await tab.press(".folded .fold", ".line:not(.folded)");
      await (button ? tab.press(button, sign) : tab.waitFor(sign));
      if (sign === ".replying") await tab.waitUntilGone(".replying strong", "…");
      await look(`${name}, ${size.width} wide`);
    }
  }
}
