#!/usr/bin/env node
// Listens to the built page. `stet test --scripts` runs this.
import assert from "node:assert/strict";
import { test } from "node:test";
import { between, onsets, peak, pitch } from "./studio/ear.mjs";
import { listen, studio } from "./studio/session.mjs";

// This throws a kick at height 4, which is struck after 1200 ms, and then every 1600.
const throwKick = [{ at: 0, click: "Start the show" }, { at: 0, press: " " }];

// The limiter looks this many milliseconds ahead, which holds every sound back by as much.
const limiterDelay = 6;

function assertStruck(sound, times) {
  const heard = onsets(sound).map((time) => time - limiterDelay);
  const isOnTime = (time, i) => Math.abs(time - times[i]) <= 2;
  const isRight = heard.length === times.length && heard.every(isOnTime);
  assert(isRight, `heard [${heard}], not [${times}]`);
}

// From left to right, each drum's strongest frequency for a ball that's bound for hand 1 or hand 2.
const kit = {
  kick: [55, 55],
  bass: [110, 82.4],
  snare: [185, 185],
  conga: [220, 293.7],
  hat: [8370, 7457],
  pan: [440, 659.3],
  bell: [1318.5, 880],
};

for (const [place, [drum, notes]] of Object.entries(kit).entries()) {
  test(`the ${drum} sounds its own notes from its own side, just when it's struck`, async () => {
    const plan = { length: 3200, steps: listen, frameGap: 100 };
    const { left, right, both } = await studio.record(`/?pattern=${drum}.4.2.1`, plan);
    const times = [1200, 2800];
    assertStruck(both, times);
    assert.equal(peak(between(both, 0, times[0])), 0);
    assert(peak(both) > 0.08, `it peaks at only ${peak(both)}`);
    assert.equal(peak(left) > 1.1 * peak(right), place < 3);
    assert.equal(peak(right) > 1.1 * peak(left), place > 3);

    // A skin takes a moment to settle on its note.
    for (const [hand, time] of times.entries()) {
      const hertz = pitch(between(both, time + 100, time + 300));
      assert(Math.abs(hertz / notes[hand] - 1) < 0.02, `heard ${hertz} Hz, not ${notes[hand]}`);
    }
  });
}

test("a mute takes back the strike that's about to sound, and can be lifted", async () => {
  const steps = [...throwKick, { at: 1150, press: "m" }, { at: 2000, press: "m" }];
  const { both } = await studio.record("/", { length: 3200, steps });
  assertStruck(both, [2800]);
  assert.equal(peak(between(both, 0, 2800)), 0);
});

test("drums that are struck together are all heard, or all taken back", async () => {
  const steps = [...listen, { at: 4350, press: "m" }];
  const address = "/?pattern=bass.4.2.1_bell.4.2.5";
  const { left, right, both } = await studio.record(address, { length: 4800, steps });
  assertStruck(both, [1200, 2800]);

  // Each drum is louder on its own side, so taking away half of the other side leaves just it.
  const alone = (near, far) => pitch(between(near.map((it, i) => it - far[i] / 2), 2900, 3100));
  assert(Math.abs(alone(left, right) - 110) < 2 && Math.abs(alone(right, left) - 880) < 10);
});

test("the rhythm is even, though the audio clock moves in jumps", async () => {
  const plan = { length: 4000, steps: listen, clockJump: 22 };
  const { both } = await studio.record("/?pattern=hat.2.2.1", plan);
  const first = onsets(both)[0] - limiterDelay;
  assert(400 - 22 <= first && first <= 400, `the first strike came at ${first}`);
  assertStruck(both, [0, 800, 1600, 2400, 3200].map((time) => first + time));
});

test("the house pattern is loud enough, and never clips", async () => {
  const { left, right } = await studio.record("/", { length: 8000, steps: listen, frameGap: 100 });
  for (const level of [peak(left), peak(right)]) assert(0.4 < level && level < 1, `${level}`);
});

// These two hi-hats take turns, so that every beat is struck, at the top tempo. The page opens with
// one of them on the drum.
const quickest = "/?pattern=hat.2.17.1_hat.2.17.2";
const quickestBeat = 60_000 / 270;

test("the top tempo keeps time, down to ten frames a second", async () => {
  for (const frameGap of [16, 100]) {
    const { both } = await studio.record(quickest, { length: 1900, steps: listen, frameGap });
    assertStruck(both, [0, 1, 2, 3, 4, 5, 6, 7, 8].map((beats) => beats * quickestBeat));
  }
});

test("slower frames slow the music down, and skip no strike", async () => {
  for (const frameGap of [150, 190, 400]) {
    // Each frame moves the balls by 100 ms, so 18 of them make eight beats.
    const plan = { length: 19 * frameGap, steps: listen, frameGap };
    assert.equal(onsets((await studio.record(quickest, plan)).both).length, 1 + 8);
  }
});

// The strike is due at 1200, and the frames on each side of it are at 1170 and 1260. If it's taken
// back, it comes as long after 1800 as it was from the last frame before the pause.
const pauses = [[1000, 2010], [1100, 1920], [1190, 1830], [1230, 1200], [1270, 1200]];

for (const [pausedAt, heardAt] of pauses) {
  test(`a strike sounds once, with a pause ${pausedAt - 1200} ms from it`, async () => {
    const steps = [...throwKick, { at: pausedAt, press: "p" }, { at: 1800, press: "p" }];
    const { both } = await studio.record("/", { length: 2400, steps, frameGap: 90 });
    assertStruck(both, [heardAt]);
  });
}

test("a show falls silent when its window loses the focus", async () => {
  const steps = [...throwKick, { at: 2750, windowEvent: "blur" }];
  assertStruck((await studio.record("/", { length: 3200, steps })).both, [1200]);
});

test("the strikes are back on the beat after the audio has stalled", async () => {
  const steps = [...throwKick, { at: 2000, stall: 500 }];
  const { both } = await studio.record("/", { length: 3200, steps, frameGap: 100 });
  assertStruck(both, [1200, 2800]);
});

test("a ball that has landed is heard, though a pause beats its sound to the speaker", async () => {
  // The audio falls 30 ms behind, so the ball is seen to land at 1184, and is to sound at 1200.
  const pause = [{ at: 1190, press: "p" }, { at: 1800, press: "p" }];
  const steps = [...throwKick, { at: 1100, stall: 30 }, ...pause];
  assertStruck((await studio.record("/", { length: 2400, steps, frameGap: 16 })).both, [1200]);
});

// This abandons the show at 2000, and throws another kick, which is struck at 3200.
const startOver = [{ press: "p" }, { click: "Start over" }, { press: " " }]
  .map((step) => ({ ...step, at: 2000 }));

test("a strike is heard, though the last show was muted on the same beat", async () => {
  const steps = [...throwKick, { at: 1300, press: "m" }, ...startOver, { at: 2900, press: "m" }];
  assertStruck((await studio.record("/", { length: 3600, steps })).both, [1200, 3200]);
});

test("a strike sounds once, whenever a pause comes and however late the audio runs", async () => {
  for (const stall of [10, 24, 38]) {
    for (let pausedAt = 1140; pausedAt <= 1220; pausedAt += 10) {
      const pause = [{ at: pausedAt, press: "p" }, { at: 1500, press: "p" }];
      const steps = [...throwKick, { at: 1100, stall }, ...pause];
      const heard = onsets((await studio.record("/", { length: 1800, steps, frameGap: 16 })).both);
      assert.equal(heard.length, 1, `heard [${heard}], ${stall} ms late and paused at ${pausedAt}`);
    }
  }
});

test("a show sounds just while it's unmuted, wherever the last one left off", async () => {
  for (const mutedAt of [700, 1100, 1300, 1700]) {
    for (const unmutedAt of [2100, 2500, 2900, 3100, 3300]) {
      const mute = [{ at: mutedAt, press: "m" }, { at: unmutedAt, press: "m" }];
      const steps = [...throwKick, ...mute, ...startOver];
      const { both } = await studio.record("/", { length: 3600, steps });
      assertStruck(both, [1200, 3200].filter((time) => time < mutedAt || time > unmutedAt));
    }
  }
});

test("starting a show takes back the lobby's coming strike", async () => {
  const steps = [...listen, { at: 1150, click: "Start the show" }];
  const { both } = await studio.record("/?pattern=kick.4.2.1", { length: 1600, steps });
  assert.equal(peak(both), 0);
});

test("a called ball is heard on its way back, and never after", async () => {
  // A second kick is thrown on beat 3, and struck on 6, 10 and 14. The first is called on 6, 8 or 9.
  for (const [calledAt, more] of [[2000, []], [2700, []], [2900, []], [3100, [4400]]]) {
    const steps = [...throwKick, { at: 800, press: " " }, { at: calledAt, click: "Kick 4" }];
    const { both } = await studio.record("/", { length: 6400, steps });
    assertStruck(both, [1200, 2000, 2800, 3600, ...more, 5200]);
  }
});

test("a kept ball misses no strike, however late it's kept", async () => {
  // The first kick is called on beat 6, and K is pressed late on 8, or on 9, which is too late.
  for (const [keptAt, more] of [[2940, [4400]], [3100, []]]) {
    const change = [{ at: 2000, click: "Kick 4" }, { at: keptAt, press: "k" }];
    const steps = [...throwKick, { at: 800, press: " " }, ...change];
    const { both } = await studio.record("/", { length: 4800, steps });
    assertStruck(both, [1200, 2000, 2800, 3600, ...more]);
  }
});
