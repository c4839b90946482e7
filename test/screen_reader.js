// A screen reader clicks a button with no press before it. The card has to take that, though not in
// its first 0.7 seconds.

import { nextFrame, pageDrawn, press, sendKey, sleep } from "./helpers.js";

const card = () => document.querySelector(".results");
const clickTryAgain = () => card().querySelectorAll("button")[1].click();

// Time is counted as the page counts it, so that a slow machine plays the same round.
async function sweepUntilCard() {
  let last = await nextFrame();
  press("r");
  for (let ms = 0; !card(); ) {
    sendKey(ms % 7000 >= 1000 && ms % 7000 < 2500 ? "keydown" : "keyup", " ");
    const now = await nextFrame();
    ms += Math.min(now - last, 125);
    last = now;
  }
}

export default async function () {
  await pageDrawn();
  await sweepUntilCard();
  clickTryAgain();
  await sleep(1000);
  if (!card()) throw Error("the card took a click as it came up");
  clickTryAgain();
  await sleep(100);
  if (card()) throw Error("the card ignored a click after a second");
}
