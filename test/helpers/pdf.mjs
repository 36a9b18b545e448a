// Reads the text of a PDF that Chromium has printed. It knows no other program's PDFs.
import { inflateSync } from "node:zlib";

// Gives each sheet's text, in the order that it was drawn.
export function sheetsOf(pdf) {
  const file = pdf.toString("latin1");
  const objects = new Map(
    [...file.matchAll(/^(\d+) 0 obj\n(.*?)\nendobj$/gms)].map(([, number, body]) => [number, body]),
  );
  const streamAt = (object, key) => {
    const body = objects.get(object.match(`/${key} (\\d+) 0 R`)[1]);
    const bytes = Buffer.from(body.match(/stream\n(.*)\nendstream/s)[1], "latin1");
    return (body.includes("/FlateDecode") ? inflateSync(bytes) : bytes).toString();
  };

  const sheets = [...objects.values()].filter(object => object.startsWith("<</Type /Page\n"));
  return sheets.map(sheet => {
    let text = "";
    let letters;
    const drawing = streamAt(sheet, "Contents");
    for (const [, font, codes] of drawing.matchAll(/\/F(\d+) [\d.]+ Tf|<([\dA-F]+)> Tj/g)) {
      if (font) letters = lettersOf(streamAt(objects.get(font), "ToUnicode"));
      else text += codes.match(/..../g).map(code => letters.get(parseInt(code, 16))).join("");
    }
    return text.normalize("NFKC");
  });
}

// A font's table gives the letter for one code, or the first letter for a range of them.
function lettersOf(table) {
  const letters = new Map();
  for (const [, ...row] of table.matchAll(/^<(\w{4})> (?:<(\w{4})> )?<(\w{4})>$/gm)) {
    const [first, last, letter] = [row[0], row[1] ?? row[0], row[2]].map(hex => parseInt(hex, 16));
    for (let code = first; code <= last; code++) {
      letters.set(code, String.fromCharCode(letter + code - first));
    }
  }
  return letters;
}
