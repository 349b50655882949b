#!/usr/bin/env node
// Listens to crowded patterns in the built page. `stet test --scripts` runs this.
import assert from "node:assert/strict";
import { test } from "node:test";
import { peak } from "./studio/ear.mjs";
import { listen, studio } from "./studio/session.mjs";

// Every ball of this pattern lands on the same beats. They take the drums in turn.
function crowd(drums, size) {
  const ball = (_, i) => `${drums[i % drums.length]}.4.${size}.${1 + 4 * i}`;
  return `/?pattern=${Array.from({ length: size }, ball).join("_")}`;
}

async function assertUnclipped(address) {
  const plan = { length: 3200, steps: listen, frameGap: 100 };
  const { left, right } = await studio.record(address, plan);
  const level = Math.max(peak(left), peak(right));
  assert(0.5 < level && level < 1, `${address.slice(0, 50)}… peaks at ${level}`);
}

test("eight snares at once don't clip", () => assertUnclipped(crowd(["snare"], 8)));

test("no crowd clips, on any drum or on all of them, up to the largest link", async () => {
  const everyDrum = ["kick", "bass", "snare", "conga", "hat", "pan", "bell"];
  for (const drums of [...everyDrum.map((drum) => [drum]), everyDrum]) {
    for (const size of [16, 128]) await assertUnclipped(crowd(drums, size));
  }
});
