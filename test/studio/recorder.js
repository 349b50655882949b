// Runs in the page, before the page's own code. The page builds its real audio graph, but in a
// context that renders to memory. The clock and the frames move only as that rendering does, so a
// recording is the same however slow the machine is.
{
  // A page's clock and its audio clock never start together.
  let clockGap = 5000;

  let elapsed = 0;
  performance.now = () => clockGap + elapsed;

  const frameRequests = new Map();
  let lastRequest = 0;
  window.cancelAnimationFrame = (request) => frameRequests.delete(request);
  window.requestAnimationFrame = (callback) => {
    frameRequests.set(++lastRequest, callback);
    return lastRequest;
  };

  const drawFrame = () => {
    const callbacks = [...frameRequests.values()];
    frameRequests.clear();
    for (const callback of callbacks) callback(performance.now());
  };

  const takeStep = ({ click, press, windowEvent, stall }) => {
    if (stall) {
      clockGap += stall;
    } else if (windowEvent) {
      window.dispatchEvent(new Event(windowEvent));
    } else if (click) {
      [...document.querySelectorAll("button")].find((it) => it.textContent === click).click();
    } else {
      const event = new KeyboardEvent("keydown", { key: press, bubbles: true, cancelable: true });
      document.querySelector("#stage").dispatchEvent(event);
    }
  };

  const letPageSettle = () => scheduler.postTask(() => {}, { priority: "background" });

  const runAt = async (time, events) => {
    elapsed = time;
    for (const event of events) {
      event();
      await letPageSettle();
    }
  };

  // Times are even numbers of milliseconds on the audio clock, which the page sees move `clockJump`
  // at a time. A step has a time `at`, and then a button to `click`, a key to `press`, a
  // `windowEvent` to fire, or a `stall`, which is time that passes on the page's clock alone.
  window.record = async ({ length, steps, sampleRate, frameGap = 50, clockJump = 2 }) => {
    const context = new OfflineAudioContext(2, (length * sampleRate) / 1000, sampleRate);
    const carryOn = context.resume.bind(context);

    // As on a phone, there's no sound until the page asks for it.
    let state = "suspended";
    Object.defineProperties(context, {
      state: { get: () => state },
      resume: { value: async () => void (state = "running") },
      currentTime: { get: () => (elapsed - (elapsed % clockJump)) / 1000 },
    });
    window.AudioContext = function () {
      return context;
    };

    while (!document.querySelector("#stage") || frameRequests.size === 0) await letPageSettle();
    const faults = [];
    for (let time = 0; time < length; time += 2) {
      const events = steps.filter((step) => step.at === time).map((step) => () => takeStep(step));
      if (time % frameGap === 0) events.push(drawFrame);
      if (events.length === 0) continue;

      // The browser rounds this time up to the next 2 ms.
      context
        .suspend(Math.max(time - 1, 0) / 1000)
        .then(() => runAt(time, events))
        .catch((error) => faults.push(error))
        .finally(carryOn);
    }

    const sound = await context.startRendering();
    if (faults.length > 0) throw faults[0];
    return [0, 1].map((side) => new Uint8Array(sound.getChannelData(side).buffer).toBase64());
  };
}
