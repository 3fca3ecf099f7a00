// Checks the failures that failures.stet passes on to JavaScript. Usage: node failures.mjs LIBRARY
import assert from "node:assert/strict";
import { pathToFileURL } from "node:url";

const library = await import(pathToFileURL(process.argv[2]));
const { BadLink, LostIsPosition, NoSuchPosition, WrongSize, fate, makePool, relink } = library;

function fails(call, kind, fields) {
  assert.throws(call, kind);
  assert.throws(call, { value: fields });
}

fails(() => makePool([1, 2], [1, 2, 3]), WrongSize, { list: "y", size: 3, expected: 2 });
fails(() => fate(2), NoSuchPosition, { position: 2, size: 2 });
fails(() => relink([0, 7], -1), BadLink, { index: 1, value: 7 });
fails(() => relink([0, 7], 1), LostIsPosition, { lost: 1 });
