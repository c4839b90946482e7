// Listens to what the page sends to the speakers.

const audible = 0.001;
let analyser;

const connect = AudioNode.prototype.connect;
AudioNode.prototype.connect = function (target) {
  if (target === this.context.destination) {
    analyser ??= new AnalyserNode(this.context, { fftSize: 8192 });
    connect.call(this, analyser);
  }

  return connect.call(this, target);
};

function isSounding() {
  const samples = new Float32Array(8192);
  analyser?.getFloatTimeDomainData(samples);
  return samples.some(sample => Math.abs(sample) > audible);
}

const sleep = ms => new Promise(resolve => setTimeout(resolve, ms));

// This runs in real time, so it allows for a slow machine.
async function eventually(what, condition) {
  const deadline = Date.now() + 30_000;
  while (!condition()) {
    if (Date.now() > deadline) throw Error(`expected ${what}`);
    await sleep(50);
  }
}

function press(key) {
  for (const type of ["keydown", "keyup"]) {
    document.querySelector("main").dispatchEvent(new KeyboardEvent(type, { key, bubbles: true }));
  }
}

const isCharged = () => !document.querySelector(".instruments").textContent.includes("Nothing");

// A crystal with no charge is silent anyway, so a demonstration keeps it charged.
export default async function () {
  await eventually("the page", () => document.querySelector("#scene"));
  for (const [key, state] of [["m", "muted"], ["p", "paused"]]) {
    press("s");
    await eventually("a fresh round", () => !isCharged());
    await eventually("a hum", () => isCharged() && isSounding());
    press(key);
    await eventually(`silence when ${state}`, () => isCharged() && !isSounding());
    press(key);
  }

  await eventually("the hum to come back", isSounding);
}
