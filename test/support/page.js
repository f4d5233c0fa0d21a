// What the scripts in test/ share. chromium.py loads this ahead of each, along with its `settings`.

// These go by real time, even under a fake clock.
const realTimeout = setTimeout.bind(window);
const sleep = (ms) => new Promise((resolve) => realTimeout(resolve, ms));

const find = (selector) => document.querySelector(selector);
const count = (selector) => document.querySelectorAll(selector).length;
const pressKey = (key) =>
  find(".board").dispatchEvent(new KeyboardEvent("keydown", { key, bubbles: true }));

// Does the work once the page has loaded, and posts back what it found, or else the first error.
function reportBack(work) {
  const post = (found) => fetch("/", { method: "POST", body: JSON.stringify(found) });
  addEventListener("error", (event) => post({ error: event.message }));
  addEventListener("load", () => work().then(post, (error) => post({ error: error.stack })));
}

// Gives the page a clock and timers that move only when they're told to, so that the machine's
// speed makes no difference.
function fakeClock(tickMs) {
  const timers = new Map();
  let pageMs = 5000;
  let lastTimer = 0;
  let heldUpMs = 0;

  function endHoldUp() {
    pageMs += heldUpMs;
    heldUpMs = 0;
  }

  performance.now = () => {
    const read = pageMs;
    endHoldUp();
    return read;
  };

  window.clearTimeout = (id) => timers.delete(id);
  window.setTimeout = (run, ms = 0, ...args) => {
    timers.set(++lastTimer, { due: pageMs + ms, run: () => run(...args) });
    return lastTimer;
  };

  // The page is held up for `holdUpMs`, just after it next reads its clock.
  async function tick(holdUpMs = 0) {
    pageMs += tickMs;
    heldUpMs = holdUpMs;
    for (const [id, timer] of [...timers]) {
      if (timer.due <= pageMs && timers.delete(id)) timer.run();
    }

    await scheduler.yield();
    endHoldUp();
  }

  // Keeps up with real time until `look` finds something, and returns that.
  async function waitFor(look) {
    while (!look()) {
      await sleep(tickMs);
      await tick();
    }

    return look();
  }

  return { now: () => pageMs, tick, waitFor };
}
