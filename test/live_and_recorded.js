// live_and_recorded.py loads this ahead of the page. It gives the page a clock that moves only when
// it's told to, and an AudioContext that renders into a buffer, a block at a time, in step with
// that clock. So a sound that's scheduled late is heard late.
const { rate, blockFrames } = settings;
const recordingRate = 44100;
const listenSeconds = 68;

// Ten milliseconds are a whole number of samples.
const tickMs = 10;
const clock = fakeClock(tickMs);

// Now and then the page is held up just after it has read its clock, as by garbage collection. It
// works far enough ahead that this shouldn't be heard.
const holdUpMs = 100;
const holdUpEveryMs = 1070;

let speakers;
window.AudioContext = class extends OfflineAudioContext {
  #state = "suspended";
  #frames = 0;
  #rendered;

  constructor() {
    super(2, (listenSeconds + 1) * rate, rate);
    speakers = this;
  }

  get state() {
    return this.#state;
  }

  get baseLatency() {
    return blockFrames / rate;
  }

  async resume() {
    this.#state = "running";
  }

  async playUntil(seconds) {
    while (this.#frames + blockFrames <= seconds * rate) {
      this.#frames += blockFrames;
      const stopped = this.suspend(this.#frames / rate);
      if (this.#rendered) super.resume();
      else this.#rendered = this.startRendering();
      await stopped;
    }
  }

  finish() {
    super.resume();
    return this.#rendered;
  }
};

const startTimes = new Set();
const start = AudioBufferSourceNode.prototype.start;
AudioBufferSourceNode.prototype.start = function (...args) {
  if (this.context === speakers) startTimes.add(args[0]);
  start.apply(this, args);
};

// The download is kept here, and not saved.
let download;
HTMLAnchorElement.prototype.click = () => {};
const createObjectURL = URL.createObjectURL;
URL.createObjectURL = (file) => createObjectURL((download = file));

async function pressButton(label) {
  const buttons = () => [...document.querySelectorAll("button")];
  (await clock.waitFor(() => buttons().find((button) => button.textContent === label))).click();
  await scheduler.yield();
}

async function playLive() {
  await pressButton("Let it rain");
  const pressed = clock.now();
  while (clock.now() - pressed < listenSeconds * 1000) {
    const holdUp = (clock.now() - pressed + tickMs) % holdUpEveryMs === 0 ? holdUpMs : 0;
    await speakers.playUntil((clock.now() + tickMs + holdUp - pressed) / 1000);
    await clock.tick(holdUp);
  }

  return speakers.finish();
}

async function record() {
  await pressButton("Share");
  await pressButton("Download the sound");
  const file = await clock.waitFor(() => download);
  return new Int16Array(await file.arrayBuffer(), 44);
}

function compare(live, recorded) {
  const [firstSound] = startTimes;
  const found = { firstSound, loudest: 0, difference: 0, differsAt: 0, unrecorded: 0 };
  const offset = Math.round(firstSound * rate);
  for (const channel of [0, 1]) {
    live.getChannelData(channel).forEach((sample, frame) => {
      // At another rate, only some of the samples fall at the same moments.
      const recordedFrame = ((frame - offset) * recordingRate) / rate;
      if (!Number.isInteger(recordedFrame)) return;

      const kept = recorded[2 * recordedFrame + channel];
      const difference = Math.abs(Math.round(sample * 32767) - (kept ?? 0));
      found.loudest = Math.max(found.loudest, kept ?? 0);
      if (kept === undefined) {
        found.unrecorded = Math.max(found.unrecorded, difference);
      } else if (difference > found.difference) {
        Object.assign(found, { difference, differsAt: (frame - offset) / rate });
      }
    });
  }

  return found;
}

async function work() {
  return { ...compare(await playLive(), await record()), startTimes: [...startTimes] };
}

reportBack(work);
