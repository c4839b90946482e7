// What the checks in this folder and in slow/ share: ways to wait, and to send a key.

export const sleep = ms => new Promise(resolve => setTimeout(resolve, ms));

// Resolves to the frame's time, in milliseconds.
export const nextFrame = () => new Promise(requestAnimationFrame);

export async function frames(count) {
  for (let i = 0; i < count; i++) await nextFrame();
}

// The checks run in real time, so this allows for a slow machine.
export async function eventually(what, condition) {
  const deadline = Date.now() + 30_000;
  while (!condition()) {
    if (Date.now() > deadline) throw Error(`expected ${what}`);
    await sleep(50);
  }
}

export const pageDrawn = () => eventually("the page", () => document.querySelector("#scene"));

export function sendKey(type, key) {
  document.querySelector("main").dispatchEvent(new KeyboardEvent(type, { key, bubbles: true }));
}

export function press(key) {
  sendKey("keydown", key);
  sendKey("keyup", key);
}
