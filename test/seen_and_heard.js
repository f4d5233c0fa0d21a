// seen_and_heard.py loads this ahead of the page. It gives the page a clock that moves a frame at a
// time, and a silent sound card, and notes when each sound is played and each splash is drawn.
const { buffer, delay } = settings;
const watchSeconds = 79;

const clock = fakeClock(1000 / 60);
window.requestAnimationFrame = (draw) => setTimeout(() => draw(clock.now()));
window.cancelAnimationFrame = clearTimeout;

// All that's reported is in seconds since the card was switched on.
let switchedOnMs;
const seconds = () => (clock.now() - switchedOnMs) / 1000;

window.AudioContext = class extends OfflineAudioContext {
  state = "running";
  baseLatency = buffer;

  constructor() {
    super(2, 1, 44100);
    switchedOnMs = clock.now();
    if (delay !== undefined) this.outputLatency = delay;
  }

  // As in Chromium, this is the end of the block whose start is now `delay` from the ear.
  get currentTime() {
    return (Math.floor(seconds() / buffer) + 1) * buffer;
  }

  async resume() {}
};

// A step's sounds count as one, and are played late if they miss their block.
const played = new Set();
AudioBufferSourceNode.prototype.start = function (at) {
  played.add(Math.max(at, this.context.currentTime));
};

async function watch() {
  (await clock.waitFor(() => find(".play"))).click();

  // A splash only fades, so one that's bolder than any in the frame before is new.
  const seen = [];
  let boldest = 0;
  do {
    await clock.tick();
    const splashes = [...document.querySelectorAll(".splash")];
    const opacity = Math.max(0, ...splashes.map((it) => it.getAttribute("stroke-opacity")));
    if (opacity > boldest) seen.push(seconds());
    boldest = opacity;
  } while (seconds() < watchSeconds);

  return { played: [...played], seen };
}

reportBack(watch);
