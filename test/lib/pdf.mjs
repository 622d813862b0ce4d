// Reads the text of a PDF that Chromium has printed, which is upright and in embedded fonts.
import zlib from "node:zlib";

// For each page, its pieces of text in the order that they're drawn. A piece's box is in points from
// the page's bottom left corner, and is as high as a digit.
export function pagesOf(bytes) {
  const objects = new Map();
  for (const [, id, head, stream] of bytes.toString("latin1").matchAll(/(\d+) 0 obj\n(.*?)(?:stream\n(.*?)\nendstream\n)?endobj/gs)) {
    objects.set(id, { head, content: () => zlib.inflateSync(Buffer.from(stream, "latin1")).toString("latin1") });
  }

  const follow = (object, key) => objects.get(object.head.match(`/${key} \\[?(\\d+) 0 R`)?.[1]);
  return [...objects.values()]
    .filter((it) => /\/Type \/Page\b/.test(it.head))
    .map((page) => piecesOf(follow(page, "Contents").content(), (name) => {
      const font = follow(page, name);
      return { letters: lettersOf(follow(font, "ToUnicode").content()), widths: widthsOf(follow(font, "DescendantFonts").head) };
    }));
}

const hex = (text) => parseInt(text, 16);

function lettersOf(map) {
  const letters = [];
  for (const [, first, last, code] of map.matchAll(/^<(\w+)> (?:<(\w+)> )?<(\w{4})>$/gm)) {
    for (let glyph = hex(first); glyph <= hex(last ?? first); glyph++) {
      letters[glyph] = String.fromCharCode(hex(code) + glyph - hex(first));
    }
  }

  return letters;
}

function widthsOf(font) {
  const widths = Array(65536).fill(Number(font.match(/\/DW (\d+)/)?.[1] ?? 1000));
  const table = font.match(/\/W \[(.*)\]/s)?.[1] ?? "";
  for (const [, first, list, last, width] of table.matchAll(/(\d+) (?:\[(.*?)\]|(\d+) ([\d.]+))/gs)) {
    if (list) list.split(" ").forEach((it, index) => (widths[Number(first) + index] = Number(it)));
    else widths.fill(Number(width), Number(first), Number(last) + 1);
  }

  return widths;
}

function piecesOf(content, readFont) {
  const pieces = [], saved = [], fonts = {};
  let scale = [1, 1], origin = [0, 0], font, size, x, y;
  for (const line of content.split("\n")) {
    const words = line.split(" "), numbers = words.map(Number), operator = words.at(-1);
    if (operator === "q") saved.push([scale, origin]);
    if (operator === "Q") [scale, origin] = saved.pop();
    if (operator === "cm") {
      origin = [origin[0] + numbers[4] * scale[0], origin[1] + numbers[5] * scale[1]];
      scale = [scale[0] * numbers[0], scale[1] * numbers[3]];
    }

    if (operator === "Tf") [font, size] = [(fonts[words[0]] ??= readFont(words[0].slice(1))), numbers[1]];
    if (operator === "BT") pieces.push({ text: "" });
    if (operator === "Tm") [x, y] = numbers.slice(4);
    if (operator === "Tj") {
      if (words.includes("Td")) x += numbers[0];
      const glyphs = words.at(-2).match(/\w{4}/g).map(hex), piece = pieces.at(-1);
      piece.text += glyphs.map((it) => font.letters[it]).join("");
      piece.left ??= origin[0] + x * scale[0];
      piece.right = origin[0] + (x + glyphs.reduce((sum, it) => sum + font.widths[it], 0) * size / 1000) * scale[0];
      piece.bottom = origin[1] + y * scale[1];
      piece.top = piece.bottom + 0.72 * size * Math.abs(scale[1]);
    }
  }

  return pieces.filter((it) => it.text.trim());
}
