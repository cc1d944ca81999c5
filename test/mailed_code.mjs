#!/usr/bin/env node
// The other scripts find each member's code in the server's log, whatever else is logged meanwhile.
import { expect, mailedCode } from "./support/site.mjs";

// A busy server printed lines in this order.
const lines = [
  'mail: not sent, to "member1@example.com": "Your code to join"',
  'audit: public_write "POST /_calls/account/join" request 1.1 at 1799424983981;',
  'audit: public_write "POST /_calls/account/join" request 2.1 at 1799424983982;',
  "mail:   wxdx-cxip-53bh",
  'mail:   ""',
  'mail: not sent, to "member2@example.com": "Your code to join"',
  "mail:   2js2-uxcp-h8yn",
];

// A line starts with the time if the log is a file.
for (const start of ["", "2027-01-08T16:17:00.572Z "]) {
  const log = lines.map(line => `${start}${line}\n`).join("");
  expect(mailedCode(log, "member1@example.com") === "wxdx-cxip-53bh", "a code after other lines");
  expect(mailedCode(log, "member2@example.com") === "2js2-uxcp-h8yn", "a code on the next line");
  expect(mailedCode(log, "member3@example.com") === undefined, "no mail, so no code");
  expect(mailedCode(log.slice(0, -4), "member2@example.com") === undefined, "a code that's still arriving");
}
