// Reads the colors that Chromium paints.
const { inflateSync } = require("node:zlib");

// A color is [red, green, blue], each from 0 to 255.
const linear = color => color.map(it => it / 255).map(it => it <= 0.04045 ? it / 12.92 : ((it + 0.055) / 1.055) ** 2.4);
const dot = (a, b) => a.reduce((sum, it, at) => sum + it * b[at], 0);

// This is WCAG 2's ratio.
function contrast(a, b) {
  const lights = [a, b].map(color => dot(linear(color), [0.2126, 0.7152, 0.0722]) + 0.05);
  return Math.max(...lights) / Math.min(...lights);
}

// PNG stores each byte as its difference from one of these guesses.
function guess(filter, left, up, corner) {
  if (filter < 4) return [0, left, up, (left + up) >> 1][filter];
  const off = it => Math.abs(left + up - corner - it);
  return off(left) <= Math.min(off(up), off(corner)) ? left : off(up) <= off(corner) ? up : corner;
}

// Takes a picture of the window, or of just the part of the page in `clip`. It gives a function that
// lists the color of each pixel in a box of that picture, or in all of it.
async function photograph(tab, clip) {
  const { data } = await tab.send("Page.captureScreenshot", { optimizeForSpeed: true, clip });
  const png = Buffer.from(data, "base64"), parts = [];
  for (let at = 8; at < png.length; at += png.readUInt32BE(at) + 12) {
    if (png.toString("latin1", at + 4, at + 8) === "IDAT") parts.push(png.subarray(at + 8, at + 8 + png.readUInt32BE(at)));
  }
  const whole = { x: 0, y: 0, width: png.readUInt32BE(16), height: png.readUInt32BE(20) };
  const bytes = inflateSync(Buffer.concat(parts)), size = png[25] === 6 ? 4 : 3, row = 1 + whole.width * size;
  for (let start = 0; start < bytes.length; start += row) {
    for (let at = start + 1; at < start + row; at++) {
      const before = back => at - start > size ? bytes[at - back] ?? 0 : 0;
      bytes[at] += guess(bytes[start], before(size), bytes[at - row] ?? 0, before(row + size));
    }
  }
  return ({ x, y, width, height } = whole) => {
    const colors = [];
    for (let down = Math.ceil(y); down < Math.floor(y + height); down++) {
      for (let across = Math.ceil(x); across < Math.floor(x + width); across++) {
        const at = down * row + 1 + across * size;
        colors.push([bytes[at], bytes[at + 1], bytes[at + 2]]);
      }
    }
    return colors;
  };
}

// Puts like colors together, with the commonest first.
const shadesIn = colors => [...Map.groupBy(colors, String).values()].sort((a, b) => b.length - a.length);

module.exports = { contrast, dot, linear, photograph, shadesIn };
