#!/usr/bin/env node
// The page's messages can be read, in light and dark mode. This goes by the pixels on the screen,
// which a page test can't see.
import assert from "node:assert";
import { setTimeout as sleep } from "node:timers/promises";
import { withBrowser } from "./lib/chromium.mjs";

const leastContrast = 4.5;

// In the page: each piece of writing in a message or a dialog, with the box round it.
function writings() {
  const walker = document.createTreeWalker(document.body, NodeFilter.SHOW_TEXT);
  const messages = document.querySelector(":modal")
    ? ":modal"
    : "[role=alert], [role=status], [aria-live], [popover]";
  const found = [];
  while (walker.nextNode()) {
    const { data: words, parentElement } = walker.currentNode;
    const range = document.createRange();
    range.selectNode(walker.currentNode);
    const { x, y, width, height } = range.getBoundingClientRect();
    // What's only for a screen reader has no room on the screen.
    const isDrawn = width > 0 && parentElement.getBoundingClientRect().width > 1;
    if (parentElement.closest(messages) && isDrawn && words.trim()) {
      found.push({ words, box: { x, y, width, height } });
    }
  }
  return found;
}

// In the page: the contrast between the commonest shade in a box, and the one that's least like it.
async function contrastIn(screenshot, { x, y, width, height }) {
  const bytes = Uint8Array.from(atob(screenshot), it => it.charCodeAt(0));
  const crop = [x, y, width, height].map(it => it * devicePixelRatio);
  const picture = await createImageBitmap(new Blob([bytes]), ...crop);
  const pen = new OffscreenCanvas(picture.width, picture.height).getContext("2d");
  pen.drawImage(picture, 0, 0);
  const { data } = pen.getImageData(0, 0, picture.width, picture.height);

  const linear = it => (it <= 0.04045 ? it / 12.92 : ((it + 0.055) / 1.055) ** 2.4);
  const counts = new Map();
  for (let at = 0; at < data.length; at += 4) {
    const [red, green, blue] = [0, 1, 2].map(channel => linear(data[at + channel] / 255));
    const shade = 0.2126 * red + 0.7152 * green + 0.0722 * blue + 0.05;
    counts.set(shade, (counts.get(shade) ?? 0) + 1);
  }

  const shades = [...counts.keys()].sort((a, b) => counts.get(b) - counts.get(a));
  return Math.max(...shades.map(it => Math.max(it / shades[0], shades[0] / it)));
}

// Waits for some words to show, and then measures every message that's on the screen.
async function expectReadable(tab, scheme, awaited) {
  await tab.send("Page.bringToFront");
  await tab.until(words => document.body.innerText.includes(words), awaited);

  // A toast stays while the pointer is on it, so none goes as it's being measured.
  const toast = await tab.run(() => document.querySelector(".toast")?.getBoundingClientRect().toJSON());
  if (toast) {
    await tab.send("Input.dispatchMouseEvent", { type: "mouseMoved", x: toast.x + 9, y: toast.y + 9 });
  }

  await sleep(300);
  const found = await tab.run(writings);
  const { data } = await tab.send("Page.captureScreenshot");
  assert(found.some(({ words }) => words.includes(awaited)), `no message says "${awaited}"`);
  for (const { words, box } of found) {
    const contrast = await tab.run(contrastIn, data, box);
    if (contrast >= leastContrast) continue;
    console.log(`A contrast of ${contrast.toFixed(2)} in ${scheme} mode: ${words}`);
    process.exitCode = 1;
  }
}

// In the page: allows or refuses a copy.
function setClipboard(isAllowed) {
  navigator.clipboard.writeText = async () => {
    if (!isAllowed) throw new DOMException("Refused", "NotAllowedError");
  };
  document.execCommand = () => isAllowed;
}

for (const scheme of ["light", "dark"]) {
  await withBrowser(async openTab => {
    const tab = await openTab({ scheme });
    await tab.say(8);
    await tab.click("Stretch the frying pan");
    for (const size of [10, 5, 3, 45]) await tab.say(size);
    await tab.click("Swear it’s all true");

    await tab.run(setClipboard, true);
    await tab.click("Copy the yarn");
    await expectReadable(tab, scheme, "The yarn is copied. Go and tell someone.");
    await tab.click("Dismiss");
    await tab.run(setClipboard, false);
    await tab.click("Copy the yarn");
    await expectReadable(tab, scheme, "This browser wouldn’t copy it.");
    await tab.click("Dismiss");

    await tab.click("On to the contest of 1909");
    await tab.say(8);
    await tab.click("Start over");
    await expectReadable(tab, scheme, "Start this tale over?");
    const other = await openTab();
    await other.click("Just enough");
    await tab.until(() => document.querySelector("#applause").textContent === "85");
    await tab.click("Throw it away");
    await expectReadable(tab, scheme, "The tale has changed in another tab, so that wasn’t done.");

    // No toast is of the plain kind yet.
    await tab.run(() => document.querySelector(".toast").setAttribute("data-kind", "info"));
    await expectReadable(tab, scheme, "The tale has changed");
    await tab.click("Dismiss");

    await other.run(() => localStorage.setItem("it-was-this-big", "torn"));
    await expectReadable(tab, scheme, "Your saved tales couldn’t be read.");
    await tab.run(() => {
      Storage.prototype.setItem = () => {
        throw new DOMException("Full", "QuotaExceededError");
      };
    });
    await tab.say(60);
    await expectReadable(tab, scheme, "Your changes couldn't be saved on this device.");
  });
}
