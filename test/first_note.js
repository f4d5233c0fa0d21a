// first_note.py loads this ahead of the page. The clocks and the AudioContext are Chromium's own.
const { fault, pauseMs = 200 } = settings;

const refusal = () => new DOMException("There's no audio device.", "InvalidStateError");
let startingMs = 0;

window.AudioContext = class extends AudioContext {
  constructor() {
    if (fault === "can't be made") throw refusal();
    super();
    if (fault) Object.defineProperty(this, "state", { value: "suspended" });
  }

  async resume() {
    if (fault === "won't start") throw refusal();
    const asked = performance.now();
    await super.resume();
    startingMs = performance.now() - asked;
  }
};

if (fault === "is missing") delete window.AudioContext;

// When each note is due to leave for the speakers, on the page's clock.
const due = [];
const start = AudioBufferSourceNode.prototype.start;
AudioBufferSourceNode.prototype.start = function (at) {
  due.push(performance.now() + 1000 * Math.max(at - this.context.currentTime, 0));
  start.call(this, at);
};

// Everything but the line that tells a screen reader what's under the cursor.
const words = () => document.body.innerText.replace(find("#cursor-news").innerText, "");

async function work() {
  while (!find(".board")) await sleep(20);
  await sleep(200);
  pressKey("3");
  await sleep(0);
  const before = words();
  await sleep(pauseMs);
  const waits = [];
  for (let stall = 0; stall < 3; stall++) {
    const letGo = performance.now();
    pressKey("Enter");
    while (due.length === 0 && performance.now() - letGo < 2500) await sleep(20);
    await sleep(600);
    waits.push(due.splice(0).map((time) => Math.round(time - letGo - startingMs)));
    pressKey("ArrowRight");
  }

  const roofs = count(".stall.zinc");
  return { waits, roofs, hasNewMessage: words() !== before };
}

reportBack(work);
