// Just enough to compare two of Chromium's screenshots.
import { inflateSync } from "node:zlib";

export function readPng(file) {
  const [width, height, step] = [file.readUInt32BE(16), file.readUInt32BE(20), file[25] === 6 ? 4 : 3];
  const parts = [];
  for (let at = 8; at < file.length; at += 12 + file.readUInt32BE(at)) {
    if (file.toString("ascii", at + 4, at + 8) === "IDAT") parts.push(file.subarray(at + 8, at + 8 + file.readUInt32BE(at)));
  }

  // Each row begins with how its bytes are predicted from those to the left and above.
  const [rows, size] = [inflateSync(Buffer.concat(parts)), width * step];
  const bytes = new Uint8Array(size * height);
  for (let y = 0, from = 0, to = 0; y < height; y++) {
    const filter = rows[from++];
    for (let x = 0; x < size; x++, to++) {
      const left = x < step ? 0 : bytes[to - step];
      const up = y === 0 ? 0 : bytes[to - size];
      const corner = x < step || y === 0 ? 0 : bytes[to - size - step];
      bytes[to] = rows[from++] + predict(filter, left, up, corner);
    }
  }
  return { width, step, bytes };
}

function predict(filter, left, up, corner) {
  if (filter < 4) return filter === 0 ? 0 : filter === 1 ? left : filter === 2 ? up : (left + up) >> 1;
  const [a, b, c] = [Math.abs(up - corner), Math.abs(left - corner), Math.abs(left + up - 2 * corner)];
  return a <= b && a <= c ? left : b <= c ? up : corner;
}

// The middle of each pixel that differs.
export function changes(before, after) {
  const points = [];
  for (let at = 0; at < before.bytes.length; at += before.step) {
    if (before.bytes[at] === after.bytes[at] && before.bytes[at + 1] === after.bytes[at + 1] && before.bytes[at + 2] === after.bytes[at + 2]) continue;
    const pixel = at / before.step;
    points.push({ x: (pixel % before.width) + 0.5, y: Math.floor(pixel / before.width) + 0.5 });
  }
  return points;
}
