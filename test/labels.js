// The dishes' labels have to be at least 11 pixels on the screen, however small the picture is.

import { frames, pageDrawn } from "./helpers.js";

const sizes = new Map();
const fillText = CanvasRenderingContext2D.prototype.fillText;
CanvasRenderingContext2D.prototype.fillText = function (text, ...position) {
  const scale = this.getTransform().a * this.canvas.clientWidth / this.canvas.width;
  sizes.set(text, this.font.match(/([\d.]+)px/)[1] * scale);
  fillText.call(this, text, ...position);
};

export default async function () {
  await pageDrawn();
  document.querySelector("[role=tab]:last-child").click();
  for (const width of [250, 320, 375, 600, 900]) {
    document.querySelector(".stage").style.width = `${width}px`;
    sizes.clear();
    await frames(3);
    for (const label of ["Ash", "Glitter"]) {
      const size = sizes.get(label);
      if (!(size >= 11)) throw Error(`"${label}" is ${size} pixels, in a picture ${width} wide`);
    }
  }
}
