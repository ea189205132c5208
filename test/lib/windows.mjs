// Windows to try the layout in: phones either way up, laptops, each side of the widths where the
// layout changes, and then as many drawn ones as DRAWN_WINDOWS asks for.
const sizes = [
  [320, 568], [390, 664], [460, 700], [461, 700], [568, 320], [844, 390], [768, 1024], [900, 600],
  [901, 316], [901, 621], [1366, 650], [1366, 830], [1920, 1200],
];

let seed = 1;
function draw(least, most) {
  seed = (seed * 48271) % 2147483647;
  return least + (seed % (most - least + 1));
}

export const windows = [
  ...sizes.flatMap(([width, height]) =>
    [16, 24].map((textSize) => ({ width, height, textSize, touch: width < 900 }))),
  ...Array.from({ length: process.env.DRAWN_WINDOWS ?? 6 }, () => ({
    width: draw(320, draw(420, 2000)),
    height: draw(316, draw(500, 1400)),
    textSize: draw(16, 24),
    touch: draw(0, 1) === 1,
  })),
];

export const describe = ({ width, height, textSize }) =>
  `${width} by ${height}, with text of ${textSize}`;
