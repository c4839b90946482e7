// A screen reader clicks a button with no press before it. The card has to take that, though not in
// its first 0.7 seconds.

const card = () => document.querySelector(".results");
const clickTryAgain = () => card().querySelectorAll("button")[1].click();
const sleep = ms => new Promise(resolve => setTimeout(resolve, ms));

function send(type, key) {
  document.querySelector("main").dispatchEvent(new KeyboardEvent(type, { key, bubbles: true }));
}

// Time is counted as the page counts it, so that a slow machine plays the same round.
async function sweepUntilCard() {
  let last = await new Promise(requestAnimationFrame);
  send("keydown", "r");
  for (let ms = 0; !card(); ) {
    send(ms % 7000 >= 1000 && ms % 7000 < 2500 ? "keydown" : "keyup", " ");
    const now = await new Promise(requestAnimationFrame);
    ms += Math.min(now - last, 125);
    last = now;
  }
}

export default async function () {
  while (!document.querySelector("#scene")) await new Promise(requestAnimationFrame);
  await sweepUntilCard();
  clickTryAgain();
  await sleep(1000);
  if (!card()) throw Error("the card took a click as it came up");
  clickTryAgain();
  await sleep(100);
  if (card()) throw Error("the card ignored a click after a second");
}
