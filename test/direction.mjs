#!/usr/bin/env node
// Measures where a real browser draws right-to-left words, which a page test can't see.
import assert from "node:assert/strict";
import { serve, test } from "./lib/chromium.mjs";

const site = await serve();

// "I can't cook after Methotrexate for two days", and a name.
const [cannotCook, drug, twoDays] = ["لا أستطيع الطبخ بعد", "Methotrexate", "لمدة يومين"];
const name = "أحمد حسن";

// The example, with the claimant's words on Cooking and the clinic letter's author corrected.
async function correctExample(browser, words, author) {
  await browser.visit(site);
  await browser.click("Explore an example");
  await browser.go("Evidence");
  await browser.click("Correct “I can’t hold a knife or lift a pan, so Nina chops and drains everything.”");
  await browser.type("Exact words", words);
  await browser.click("Save statement");
  await browser.click("Correct Rheumatology clinic letter");
  await browser.type("Author, if known", author);
  await browser.click("Save document");
}

async function expectOrder(browser, selector, phrases) {
  assert.deepEqual(await browser.leftToRight(selector, phrases), phrases);
}

test("an Arabic quote and name keep their order, and move nothing around them", async (browser) => {
  const quote = ["“", twoDays, drug, cannotCook, "”"];
  await correctExample(browser, `${cannotCook} ${drug} ${twoDays}.`, name);
  await expectOrder(browser, "blockquote", quote);
  await expectOrder(browser, ".exhibit p", [name, "·", "14", "September", "2026"]);

  await browser.go("Appeal");
  for (const media of ["screen", "print"]) {
    await browser.send("Emulation.setEmulatedMedia", { media });
    await expectOrder(browser, ".letter blockquote p", quote);
    await expectOrder(browser, ".letter .detail", ["Rheumatology", name, "14", "September", "2026"]);
  }

  // With no bad days, the quote contradicts the account.
  await browser.send("Emulation.setEmulatedMedia", { media: "screen" });
  await browser.go("Account");
  await browser.click("0 bad days");
  await browser.run(() => document.querySelector(".flags").style.display = "block");
  await expectOrder(browser, ".flags .detail", ["The claimant", ...quote]);
});

// Pasted text can have half of a pair of direction marks, or the mark that ends a paragraph.
const strayMarks = ["\u202e", "\u202b", "\u2067", "\u2069", "\u2069\u202e", "\u2067\u202c", "\u2029", "\u0085", "\u001c"];

test("no mark in a name reaches beyond it", async (browser) => {
  await correctExample(browser, "Words", name);
  for (const mark of strayMarks) {
    await browser.click("Correct Rheumatology clinic letter");
    await browser.type("Author, if known", name.replace(" ", mark));
    await browser.click("Save document");
    const order = await browser.leftToRight(".exhibit p", ["حسن", "·", "14", "September", "ber", "2026"]);
    assert.deepEqual(order, ["حسن", "·", "14", "September", "ber", "2026"], `${order} after ${escape(mark)}`);
  }
});
