// Counts the beds in a screenshot. This runs in the page.
//
// The cutaway takes no colors from a style sheet, so its markup alone says how it should look. That's
// drawn twice as a picture, which no style sheet can reach: with its beds, and without. A bed's ink
// is where those two differ, and it's seen if the screenshot has most of that ink.
//
// `beds` selects those to count, and `holder` the HTML element that the drawing fills.
export async function countSeenBeds(screenshot, beds, holder) {
  // The contrast is a distance between colors. A resident may lie on a bed, and a line may cross it.
  const leastContrast = 40, leastInk = 0.25, leastShown = 0.5;

  const cutaway = document.getElementById("cutaway");
  const toScreen = DOMMatrix.fromMatrix(cutaway.getScreenCTM());

  // A drawing that's been shrunk to less than half of the window is too small to show its beds.
  const scale = Math.min(Math.hypot(toScreen.a, toScreen.b), Math.hypot(toScreen.c, toScreen.d));
  if (scale * cutaway.viewBox.baseVal.width < Math.min(innerWidth, innerHeight) / 2) return 0;

  const shown = await pixelsOf(`data:image/png;base64,${screenshot}`);

  // Chromium paints the drawing from a whole pixel, wherever its layout has it.
  const { x, y } = cutaway.closest(holder).getBoundingClientRect();
  const toPixels = new DOMMatrix()
    .scale(devicePixelRatio)
    .translate(Math.round(x) - x, Math.round(y) - y)
    .multiply(toScreen);

  const unstyled = cutaway.cloneNode(true);
  const withBeds = await draw(unstyled);
  unstyled.querySelector("#bed").replaceChildren();
  const withoutBeds = await draw(unstyled);
  return [...cutaway.querySelectorAll(beds)].filter(isSeen).length;

  function isSeen(bed) {
    const pixels = pixelsOver(bed);
    const ink = pixels.filter(at => distance(withBeds, withoutBeds, at) >= leastContrast);
    const onScreen = ink.filter(at => distance(shown, withBeds, at) < distance(withBeds, withoutBeds, at) / 2);
    return ink.length >= leastInk * pixels.length && onScreen.length > leastShown * ink.length;
  }

  // Samples the mattress and the blanket of BedShape. A point that's off the screen gives NaN.
  function pixelsOver(bed) {
    const placement = placementOf(bed), pixels = [];
    for (let x = -11; x <= 11; x++) {
      for (let y = -6; y <= -2; y++) {
        const point = placement.transformPoint({ x, y });
        const isInside = point.x >= 0 && point.x < shown.width && point.y >= 0 && point.y < shown.height;
        pixels.push(isInside ? Math.floor(point.y) * shown.width + Math.floor(point.x) : NaN);
      }
    }

    return pixels;
  }

  // This goes by the attributes, so a bed that a style has moved is missed where it belongs.
  function placementOf(element) {
    if (element === cutaway) return toPixels;
    const steps = [...element.transform.baseVal];
    return steps.reduce((matrix, step) => matrix.multiply(step.matrix), placementOf(element.parentNode));
  }

  function distance(one, other, at) {
    return Math.hypot(...[0, 1, 2].map(color => one.data[4 * at + color] - other.data[4 * at + color]));
  }

  function draw(drawing) {
    const markup = [...drawing.children].map(child => new XMLSerializer().serializeToString(child));
    const picture = `<svg xmlns="http://www.w3.org/2000/svg" width="${shown.width}" height="${shown.height}">
      <g transform="${toPixels}">${markup.join("")}</g>
    </svg>`;
    return pixelsOf(URL.createObjectURL(new Blob([picture], { type: "image/svg+xml" })));
  }

  async function pixelsOf(src) {
    const image = Object.assign(new Image(), { src });
    await image.decode();
    const pen = new OffscreenCanvas(image.width, image.height).getContext("2d", { willReadFrequently: true });
    pen.drawImage(image, 0, 0);
    return pen.getImageData(0, 0, image.width, image.height);
  }
}
