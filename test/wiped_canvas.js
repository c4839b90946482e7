// A browser wipes its canvases when the graphics driver restarts, and leaves the page to paint them
// again.

async function frames(count) {
  for (let i = 0; i < count; i++) await new Promise(requestAnimationFrame);
}

function wipe(canvas) {
  canvas.dispatchEvent(new Event("contextlost"));
  canvas.getContext("2d").reset();
  canvas.dispatchEvent(new Event("contextrestored"));
}

export default async function () {
  while (!document.querySelector("#scene")) await frames(1);
  await frames(5);
  const backdrop = document.querySelector(".stage canvas");
  const isPainted = () => backdrop.getContext("2d").getImageData(5, 5, 1, 1).data[3] === 255;
  if (!isPainted()) throw Error("the fireplace was never painted");
  wipe(backdrop);
  await frames(5);
  if (!isPainted()) throw Error("the fireplace didn't come back");
}
