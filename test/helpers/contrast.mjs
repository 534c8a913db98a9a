// Lists each piece of text outside the picture, with its contrast against what's behind it. Without
// `backgrounds`, only those are painted that a style insists on. This runs in the page.
export function readContrasts(backgrounds) {
  const pen = new OffscreenCanvas(1, 1).getContext("2d", { willReadFrequently: true });

  return [...document.body.querySelectorAll("*")]
    .filter(element => element.checkVisibility({ visibilityProperty: true }))
    .filter(element => !element.closest(".window, :disabled, .sr-only"))
    .flatMap(element => textsOf(element).map(([text, style]) => ({ text, contrast: contrastOf(element, style) })));

  function textsOf(element) {
    const own = [...element.childNodes].filter(node => node.nodeType === Node.TEXT_NODE).map(node => node.data).join("");
    const isField = element.matches("input:not([type=range], [type=checkbox])");
    const added = ["::before", "::after"].map(part => getComputedStyle(element, part));
    return [
      [isField ? element.value : own.trim(), getComputedStyle(element)],
      [isField && !element.value && element.placeholder, getComputedStyle(element, "::placeholder")],
      ...added.map(style => [style.content.match(/^"(.*?)"/)?.[1].trim(), style]),
    ].filter(([text]) => text);
  }

  // The layers are painted on white paper, from the outermost in.
  function contrastOf(element, { color }) {
    const layers = [];
    for (let layer = element; layer; layer = layer.parentElement) layers.unshift(getComputedStyle(layer));

    pen.globalAlpha = 1;
    paint("white");
    for (const { opacity, backgroundColor, printColorAdjust } of layers) {
      pen.globalAlpha *= opacity;
      if (backgrounds || printColorAdjust === "exact") paint(backgroundColor);
    }

    const [paper, ink] = [paint("transparent"), paint(color)];
    return (Math.max(paper, ink) + 0.05) / (Math.min(paper, ink) + 0.05);
  }

  // Gives the luminance afterwards, as WCAG defines it.
  function paint(color) {
    pen.fillStyle = color;
    pen.fillRect(0, 0, 1, 1);
    const [red, green, blue] = [...pen.getImageData(0, 0, 1, 1).data].map(byte => byte / 255)
      .map(share => share <= 0.04045 ? share / 12.92 : ((share + 0.055) / 1.055) ** 2.4);
    return 0.2126 * red + 0.7152 * green + 0.0722 * blue;
  }
}
