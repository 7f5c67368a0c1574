#!/usr/bin/env node
// The page's messages can be read, in light and dark mode. This goes by the pixels on the screen,
// which a page test can't see.
import { setTimeout as sleep } from "node:timers/promises";
import { withBrowser } from "./lib/chromium.mjs";

const leastContrast = 4.5;

// In the page: the box round the last place where some words are written.
function boxOf(words) {
  const walker = document.createTreeWalker(document.body, NodeFilter.SHOW_TEXT);
  let box = null;
  while (walker.nextNode()) {
    const range = document.createRange();
    range.selectNode(walker.currentNode);
    const { x, y, width, height } = range.getBoundingClientRect();
    if (walker.currentNode.data.includes(words) && height > 1) box = { x, y, width, height };
  }
  return box;
}

// In the page: the contrast between the commonest shade in a box, and the one that's least like it.
async function contrastIn(screenshot, { x, y, width, height }) {
  const bytes = Uint8Array.from(atob(screenshot), it => it.charCodeAt(0));
  const crop = [x, y, width, height].map(it => it * devicePixelRatio);
  const picture = await createImageBitmap(new Blob([bytes]), ...crop);
  const pen = new OffscreenCanvas(picture.width, picture.height).getContext("2d");
  pen.drawImage(picture, 0, 0);
  const { data } = pen.getImageData(0, 0, picture.width, picture.height);

  const linear = it => (it <= 0.04045 ? it / 12.92 : ((it + 0.055) / 1.055) ** 2.4);
  const counts = new Map();
  for (let at = 0; at < data.length; at += 4) {
    const [red, green, blue] = [0, 1, 2].map(channel => linear(data[at + channel] / 255));
    const shade = 0.2126 * red + 0.7152 * green + 0.0722 * blue + 0.05;
    counts.set(shade, (counts.get(shade) ?? 0) + 1);
  }

  const shades = [...counts.keys()].sort((a, b) => counts.get(b) - counts.get(a));
  return Math.max(...shades.map(it => Math.max(it / shades[0], shades[0] / it)));
}

async function expectReadable(tab, scheme, words) {
  await tab.send("Page.bringToFront");
  await tab.until(boxOf, words);
  await sleep(300);
  const box = await tab.run(boxOf, words);
  const { data } = await tab.send("Page.captureScreenshot");
  const contrast = await tab.run(contrastIn, data, box);
  console.log(`${contrast.toFixed(2)} in ${scheme} mode: ${words}`);
  if (!(contrast >= leastContrast)) process.exitCode = 1;
}

// In the page: allows or refuses a copy.
function setClipboard(isAllowed) {
  navigator.clipboard.writeText = async () => {
    if (!isAllowed) throw new DOMException("Refused", "NotAllowedError");
  };
  document.execCommand = () => isAllowed;
}

for (const scheme of ["light", "dark"]) {
  await withBrowser(async openTab => {
    const tab = await openTab({ scheme });
    await tab.say(8);
    await tab.click("Stretch the frying pan");
    for (const size of [10, 5, 3, 45]) await tab.say(size);
    await tab.click("Swear it’s all true");

    await tab.run(setClipboard, true);
    await tab.click("Copy the yarn");
    await expectReadable(tab, scheme, "The yarn is copied. Go and tell someone.");
    await tab.run(setClipboard, false);
    await tab.click("Copy the yarn");
    await expectReadable(tab, scheme, "This browser wouldn’t copy it.");

    await tab.click("On to the contest of 1909");
    await tab.say(8);
    await tab.click("Start over");
    const other = await openTab();
    await other.click("Just enough");
    await tab.until(() => document.querySelector("#applause").textContent === "85");
    await tab.click("Throw it away");
    await expectReadable(tab, scheme, "The tale has changed in another tab, so that wasn’t done.");
  });
}
