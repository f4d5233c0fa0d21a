// largest_market.py loads this ahead of the page.
const tarps = () => ({ up: count(".tarp"), waiting: count(".tag") });

const milliseconds = {};
async function time(name, act, isDone) {
  const start = performance.now();
  act();
  while (!isDone()) await new Promise(requestAnimationFrame);
  milliseconds[name] = Math.round(performance.now() - start);
}

async function work() {
  const isShown = (text) => find(".ledger b").textContent === text;
  while (count(".tag") === 0) await new Promise(requestAnimationFrame);
  milliseconds.open = Math.round(performance.now());
  const inBar1 = tarps();
  await time("jump", () => find("#bar-32").click(), () => isShown("Bar 32 of 32"));
  const inBar32 = tarps();
  await time("sweep", () => ["b", "Enter"].forEach(pressKey), () => count(".tarp") < 96);
  const afterSweep = tarps();
  await time("lastBar", () => find(".play").click(), () => isShown("The storm has passed"));
  return { inBar1, inBar32, afterSweep, count: find(".ledger span").textContent, milliseconds };
}

reportBack(work);
