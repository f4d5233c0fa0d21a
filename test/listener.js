// live_and_recorded.py loads this ahead of the page. It gives the page a clock that moves only when
// it's told to, and an AudioContext that renders into a buffer, a block at a time, in step with that
// clock. So a sound that's scheduled late is heard late, and the machine's speed makes no difference.
(() => {
  // live_and_recorded.py puts soundCard ahead of this file.
  const { rate, blockFrames } = soundCard;
  const recordingRate = 44100;
  const listenSeconds = 68;

  // Ten milliseconds are a whole number of samples.
  const tickMs = 10;

  // Now and then the page is held up just after it has read its clock, as by garbage collection. It
  // works far enough ahead that this shouldn't be heard.
  const holdUpMs = 100;
  const holdUpEveryMs = 1070;

  const realTimeout = setTimeout.bind(window);
  const timers = new Map();
  let pageMs = 5000;
  let lastTimer = 0;
  let heldUpMs = 0;

  performance.now = () => {
    const read = pageMs;
    endHoldUp();
    return read;
  };

  function endHoldUp() {
    pageMs += heldUpMs;
    heldUpMs = 0;
  }

  window.clearTimeout = (id) => timers.delete(id);
  window.setTimeout = (run, ms = 0, ...args) => {
    timers.set(++lastTimer, { due: pageMs + ms, run: () => run(...args) });
    return lastTimer;
  };

  async function tick(holdUp = 0) {
    pageMs += tickMs;
    heldUpMs = holdUp;
    for (const [id, timer] of [...timers]) {
      if (timer.due <= pageMs && timers.delete(id)) timer.run();
    }

    await scheduler.yield();
    endHoldUp();
  }

  let speakers;
  window.AudioContext = class extends OfflineAudioContext {
    #state = "suspended";
    #frames = 0;
    #rendered;

    constructor() {
      super(2, (listenSeconds + 1) * rate, rate);
      speakers = this;
    }

    get state() {
      return this.#state;
    }

    get baseLatency() {
      return blockFrames / rate;
    }

    async resume() {
      this.#state = "running";
    }

    async playUntil(seconds) {
      while (this.#frames + blockFrames <= seconds * rate) {
        this.#frames += blockFrames;
        const stopped = this.suspend(this.#frames / rate);
        if (this.#rendered) super.resume();
        else this.#rendered = this.startRendering();
        await stopped;
      }
    }

    finish() {
      super.resume();
      return this.#rendered;
    }
  };

  const startTimes = new Set();
  const start = AudioBufferSourceNode.prototype.start;
  AudioBufferSourceNode.prototype.start = function (...args) {
    if (this.context === speakers) startTimes.add(args[0]);
    start.apply(this, args);
  };

  // The download is kept here, and not saved.
  let download;
  HTMLAnchorElement.prototype.click = () => {};
  const createObjectURL = URL.createObjectURL;
  URL.createObjectURL = (file) => createObjectURL((download = file));

  async function waitFor(find) {
    while (!find()) {
      await new Promise((resolve) => realTimeout(resolve, tickMs));
      await tick();
    }

    return find();
  }

  async function press(label) {
    const buttons = () => [...document.querySelectorAll("button")];
    (await waitFor(() => buttons().find((button) => button.textContent === label))).click();
    await scheduler.yield();
  }

  async function playLive() {
    await press("Let it rain");
    const pressed = pageMs;
    while (pageMs - pressed < listenSeconds * 1000) {
      const holdUp = (pageMs - pressed + tickMs) % holdUpEveryMs === 0 ? holdUpMs : 0;
      await speakers.playUntil((pageMs + tickMs + holdUp - pressed) / 1000);
      await tick(holdUp);
    }

    return speakers.finish();
  }

  async function record() {
    await press("Share");
    await press("Download the sound");
    const file = await waitFor(() => download);
    return new Int16Array(await file.arrayBuffer(), 44);
  }

  function compare(live, recorded) {
    const [firstSound] = startTimes;
    const found = { firstSound, loudest: 0, difference: 0, differsAt: 0, unrecorded: 0 };
    const offset = Math.round(firstSound * rate);
    for (const channel of [0, 1]) {
      live.getChannelData(channel).forEach((sample, frame) => {
        // At another rate, only some of the samples fall at the same moments.
        const recordedFrame = ((frame - offset) * recordingRate) / rate;
        if (!Number.isInteger(recordedFrame)) return;

        const kept = recorded[2 * recordedFrame + channel];
        const difference = Math.abs(Math.round(sample * 32767) - (kept ?? 0));
        found.loudest = Math.max(found.loudest, kept ?? 0);
        if (kept === undefined) {
          found.unrecorded = Math.max(found.unrecorded, difference);
        } else if (difference > found.difference) {
          Object.assign(found, { difference, differsAt: (frame - offset) / rate });
        }
      });
    }

    return found;
  }

  const report = (found) => fetch("/", { method: "POST", body: JSON.stringify(found) });
  addEventListener("error", (event) => report({ error: event.message }));
  addEventListener("load", async () => {
    try {
      report({ ...compare(await playLive(), await record()), startTimes: [...startTimes] });
    } catch (error) {
      report({ error: error.stack });
    }
  });
})();
