// Measures a recording. It knows nothing of how the page makes its sounds.
import { sampleRate } from "./chromium.mjs";

export function between(sound, fromMs, toMs) {
  return sound.subarray((Math.max(fromMs, 0) * sampleRate) / 1000, (toMs * sampleRate) / 1000);
}

export function peak(sound) {
  return sound.reduce((most, sample) => Math.max(most, Math.abs(sample)), 0);
}

// The milliseconds at which the sound suddenly gets louder.
export function onsets(sound) {
  const found = [];
  for (let ms = 5; ms < (sound.length * 1000) / sampleRate; ms += 1) {
    const level = peak(between(sound, ms, ms + 1));
    if (level > 0.01 && level > 2 * peak(between(sound, ms - 25, ms - 3))) {
      found.push(ms);
      ms += 25;
    }
  }

  return found;
}

// The frequency that's strongest in the sound, by Goertzel's algorithm.
export function pitch(sound) {
  let best = { hertz: 0, power: 0 };
  for (let hertz = 30; hertz < 10_000; hertz *= 1.002) {
    const factor = 2 * Math.cos((2 * Math.PI * hertz) / sampleRate);
    let last = 0;
    let before = 0;
    for (let i = 0; i < sound.length; i += 1) {
      const next = sound[i] + factor * last - before;
      before = last;
      last = next;
    }

    const power = last * last + before * before - factor * last * before;
    if (power > best.power) best = { hertz, power };
  }

  return best.hertz;
}
