// seen_and_heard.py loads this ahead of the page. It gives the page a clock that moves a frame at a
// time, and a silent sound card, and notes when each sound is played and each splash is drawn.
(() => {
  const { buffer, delay } = soundCard;
  const frameMs = 1000 / 60;
  const watchSeconds = 79;

  const realTimeout = setTimeout.bind(window);
  const timers = new Map();
  let pageMs = 5000;
  let lastTimer = 0;

  performance.now = () => pageMs;
  window.clearTimeout = window.cancelAnimationFrame = (id) => timers.delete(id);
  window.requestAnimationFrame = (draw) => setTimeout(() => draw(pageMs));
  window.setTimeout = (run, ms = 0, ...args) => {
    timers.set(++lastTimer, { due: pageMs + ms, run: () => run(...args) });
    return lastTimer;
  };

  async function nextFrame() {
    pageMs += frameMs;
    for (const [id, timer] of [...timers]) {
      if (timer.due <= pageMs && timers.delete(id)) timer.run();
    }

    await scheduler.yield();
  }

  // All that's reported is in seconds since the card was switched on.
  let switchedOnMs;
  const seconds = () => (pageMs - switchedOnMs) / 1000;

  window.AudioContext = class extends OfflineAudioContext {
    state = "running";
    baseLatency = buffer;

    constructor() {
      super(2, 1, 44100);
      switchedOnMs = pageMs;
      if (delay !== undefined) this.outputLatency = delay;
    }

    // As in Chromium, this is the end of the block whose start is now `delay` from the ear.
    get currentTime() {
      return (Math.floor(seconds() / buffer) + 1) * buffer;
    }

    async resume() {}
  };

  // A step's sounds count as one, and are played late if they miss their block.
  const played = new Set();
  AudioBufferSourceNode.prototype.start = function (at) {
    played.add(Math.max(at, this.context.currentTime));
  };

  async function watch() {
    while (!document.querySelector(".play")) {
      await new Promise((resolve) => realTimeout(resolve, frameMs));
      await nextFrame();
    }

    document.querySelector(".play").click();

    // A splash only fades, so one that's bolder than any in the frame before is new.
    const seen = [];
    let boldest = 0;
    do {
      await nextFrame();
      const splashes = [...document.querySelectorAll(".splash")];
      const opacity = Math.max(0, ...splashes.map((it) => it.getAttribute("stroke-opacity")));
      if (opacity > boldest) seen.push(seconds());
      boldest = opacity;
    } while (seconds() < watchSeconds);

    return { played: [...played], seen };
  }

  const report = (found) => fetch("/", { method: "POST", body: JSON.stringify(found) });
  addEventListener("error", (event) => report({ error: event.message }));
  addEventListener("load", () => watch().then(report, (error) => report({ error: error.stack })));
})();
