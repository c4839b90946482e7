// A browser wipes its canvases when the graphics driver restarts, and leaves the page to paint them
// again.

import { frames, pageDrawn, press } from "./helpers.js";

function wipe(canvas) {
  canvas.dispatchEvent(new Event("contextlost"));
  canvas.getContext("2d").reset();
  canvas.dispatchEvent(new Event("contextrestored"));
}

function isBlank(canvas) {
  const pixels = canvas.getContext("2d").getImageData(0, 0, canvas.width, canvas.height);
  return pixels.data.every(byte => byte === 0);
}

// While the toy is paused, every canvas has to come back exactly as it was, each time.
export default async function () {
  await pageDrawn();
  press("p");
  await frames(5);
  for (const [index, canvas] of document.querySelectorAll("canvas").entries()) {
    if (isBlank(canvas)) throw Error(`canvas ${index} was never painted`);
    const before = canvas.toDataURL();
    for (const time of [1, 2]) {
      wipe(canvas);
      await frames(5);
      if (canvas.toDataURL() !== before) throw Error(`canvas ${index} differs after wipe ${time}`);
    }
  }
}
