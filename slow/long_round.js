// Going back has to be immediate, even after an hour's play on the hearth with the most specks and
// the quickest arm.

import { nextFrame, pageDrawn, press } from "../test/helpers.js";

const frameMs = 125;
const framesInAnHour = 3600_000 / frameMs;

// Returns a function that runs the page's next frame at once, and paints nothing.
async function takeOverFrames() {
  const pen = CanvasRenderingContext2D.prototype;
  for (const name of ["fill", "stroke", "fillRect", "fillText", "lineTo", "ellipse"]) {
    pen[name] = () => {};
  }

  Object.defineProperty(pen, "fillStyle", { set() {} });

  const waiting = [];
  const lastRealFrame = nextFrame();
  window.requestAnimationFrame = callback => waiting.push(callback);
  let now = await lastRealFrame;

  const channel = new MessageChannel();
  return () => new Promise(resolve => {
    now += frameMs;
    for (const callback of waiting.splice(0)) callback(now);
    channel.port1.onmessage = resolve;
    channel.port2.postMessage(null);
  });
}

async function timed(work) {
  const start = performance.now();
  await work();
  return performance.now() - start;
}

const swings = () => parseInt(document.querySelector(".score div:last-child dd").textContent);

export default async function () {
  await pageDrawn();
  const frame = await takeOverFrames();
  document.querySelector("[role=tab]:last-child").click();
  const playing = await timed(async () => {
    for (let i = 0; i < framesInAnHour; i++) {
      if (i % 2 === 0) press(" ");
      await frame();
    }
  });
  if (swings() < 1440) throw Error(`the round stopped at ${swings()} swings`);

  // The limit follows the machine's speed. Playing the hour again would be many times over it.
  for (let i = 0; i < 20; i++) {
    const before = swings();
    const going = await timed(() => (press("b"), frame()));
    if (swings() !== before - 1) throw Error(`went from swing ${before} to ${swings()}`);
    if (going > playing / 50) throw Error(`going back took ${going} ms, and the hour ${playing}`);
  }
}
