// Weighs this process around one wave of waves.stet.
// Usage: node --expose-gc waves.mjs LIBRARY SHAPE ROUTE COUNT
import assert from "node:assert/strict";
import { setTimeout as sleep } from "node:timers/promises";
import { pathToFileURL } from "node:url";

const [library, shape, route, count] = process.argv.slice(2);
const { Game } = await import(pathToFileURL(library));

// Array buffers are freed a little after the collection that finds them.
async function weigh() {
  for (let round = 0; round < 4; round++) {
    gc();
    await sleep(20);
  }

  return process.memoryUsage();
}

const game = new Game();
const before = await weigh();
game.passWave(shape, route, Number(count));
const after = await weigh();
assert.deepEqual(game.sizes(), [1000, 1000, 1000, 1000, 1000]);
game.free();

const buffers = after.arrayBuffers - before.arrayBuffers;
const heap = after.heapUsed - before.heapUsed;

// The heap also has the host's own changes, such as the code that it compiled.
if (buffers > 64_000 || heap >= 2_000_000) {
  console.log(`${shape}, ${route}, ${count}: ${buffers} more bytes of buffers, ${heap} of heap`);
  process.exitCode = 1;
}
