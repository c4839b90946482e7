// Listens to what the page sends to the speakers.

import { eventually, pageDrawn, press } from "./helpers.js";

const audible = 0.001;
let analyser;

const connect = AudioNode.prototype.connect;
AudioNode.prototype.connect = function (target) {
  if (target === this.context.destination) {
    analyser ??= new AnalyserNode(this.context, { fftSize: 8192 });
    connect.call(this, analyser);
  }

  return connect.call(this, target);
};

function isSounding() {
  const samples = new Float32Array(8192);
  analyser?.getFloatTimeDomainData(samples);
  return samples.some(sample => Math.abs(sample) > audible);
}

const isCharged = () => !document.querySelector(".instruments").textContent.includes("Nothing");

// A crystal with no charge is silent anyway, so a demonstration keeps it charged.
export default async function () {
  await pageDrawn();
  for (const [key, state] of [["m", "muted"], ["p", "paused"]]) {
    press("s");
    await eventually("a fresh round", () => !isCharged());
    await eventually("a hum", () => isCharged() && isSounding());
    press(key);
    await eventually(`silence when ${state}`, () => isCharged() && !isSounding());
    press(key);
  }

  await eventually("the hum to come back", isSounding);
}
