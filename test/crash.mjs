#!/usr/bin/env node
// Kills a real browser 3 seconds after a change, and looks for the change 3 seconds after it's back.
import assert from "node:assert/strict";
import { setTimeout as sleep } from "node:timers/promises";
import { serve, test } from "./lib/chromium.mjs";

const site = await serve();

// A new Chromium writes localStorage to disk after 5 seconds, and then not for about a minute.
const firstWrite = () => sleep(8000);

async function crash(browser, after = 3000) {
  await sleep(after);
  await browser.kill();
  await browser.start();
  await browser.visit(site);
  await sleep(3000);
}

async function openExample(browser) {
  await browser.visit(site);
  await browser.click("Explore an example");
  await firstWrite();
}

async function expectErasingToLast(browser) {
  assert.match(await browser.stored(), /Rosa Whitlock/);
  for (const label of ["Case", "Close this case…", "Close and erase"]) await browser.click(label);
  await crash(browser);
  assert.deepEqual(await browser.texts("h1"), ["Find the disputes that change the award"]);
  assert.doesNotMatch(await browser.stored(), /Rosa Whitlock/);
}

const reference = (browser) => browser.run(() => document.querySelectorAll(".details input")[1].value);

test("keeping a document back, adding one and erasing all outlast a crash", async (browser) => {
  await openExample(browser);
  await browser.go("Evidence");
  for (const label of ["Correct Care diary", "Keep back from the appeal", "Save document", "Add a document"]) {
    await browser.click(label);
  }
  await browser.type("Title", "Pharmacy list");
  await browser.click("Save document");
  await crash(browser);

  await browser.go("Evidence");
  assert.deepEqual(await browser.texts(".exhibit :is(.stamp, h3)"), [
    "E1", "Rheumatology clinic letter",
    "Kept back", "Care diary",
    "E2", "Home visit report",
    "E3", "Pharmacy list",
  ]);
  await browser.go("Appeal");
  const [letter] = await browser.texts(".letter");
  assert.match(letter, /E2, Home visit report/);
  assert.doesNotMatch(letter, /Care diary/);

  await firstWrite();
  await expectErasingToLast(browser);
});

test("typing that goes on until the crash doesn't hold up what came before", async (browser) => {
  await openExample(browser);
  await browser.type("Reference", "R-7");
  for (let keys = 0; keys < 60; keys++) {
    await sleep(50);
    await browser.send("Input.insertText", { text: "7" });
  }
  await crash(browser, 0);
  assert.match(await reference(browser), /^R-7+$/);
});

// Earlier releases kept the case in localStorage, and a crash can bring that text back.
async function openEarlierCase(browser) {
  await browser.visit(`${site}/blank`);
  await browser.run(() => {
    localStorage.appeal = `{"case":{"claimant":"Rosa Whitlock","reference":"R-1"},"opening":7}`;
  });
  await firstWrite();
  await browser.visit(site);
  await browser.go("Decision");
  assert.equal(await reference(browser), "R-1");
}

test("the first change to an earlier release's case outlasts a crash", async (browser) => {
  await openEarlierCase(browser);
  await browser.type("Reference", "R-2");
  await crash(browser);
  assert.equal(await reference(browser), "R-2");
});

test("so does erasing it", async (browser) => {
  await openEarlierCase(browser);
  await expectErasingToLast(browser);
});
