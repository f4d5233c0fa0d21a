@import "stet/look";

@palette { color: #27408b; gray: warm }

:root {
  --ink: #1d2b53;
  --cream: #fffdf6;
  --mint: #b4ead2;
  --peach: #ffcfb5;
  --lemon: #fbf0a2;
  --rim: 2px solid var(--ink);
  --radius: 10px;
  --font-heading: "Iowan Old Style", "Palatino Linotype", Georgia, serif;
}

/* The stage is as wide as it can be while the whole instrument still fits the window's height. */
.page {
  display: grid;
  grid-template:
    "masthead masthead" auto
    "tools stage" auto
    "settings stage" 1fr
    / 232px minmax(0, max(680px, (100dvh - 190px) * 1.6));
  justify-content: center;
  gap: 10px 18px;
  min-height: 100dvh;
  padding: 10px 18px;
  background: #fbf3e2;
  color: var(--ink);
}

.masthead {
  grid-area: masthead;
  display: flex;
  flex-wrap: wrap;
  align-items: center;
  gap: 4px 16px;

  h1 { color: var(--ink); font-size: 1.75rem; font-style: italic; font-weight: 700; margin: 0; }
  > p { margin: 6px 0 0; color: #5b6382; }
}

.stage {
  grid-area: stage;
  display: grid;
  grid-template-columns: minmax(0, 1fr);
  align-content: start;
  gap: 8px;
}

.picture { position: relative; container-type: inline-size; }

.scene {
  position: relative;
  aspect-ratio: 1120 / 700;
  overflow: hidden;
  border-radius: 16px;
  box-shadow: 0 0 0 3px var(--ink);
  background: linear-gradient(#9fdbe6, #ffe9c4 28%);
  user-select: none;
  -webkit-user-select: none;

  > svg { position: absolute; inset: 0; width: 100%; height: 100%; will-change: transform; }
}

.board {
  touch-action: none;
  outline: none;

  &.over-market { cursor: pointer; }
}

.scene:has(.board:focus-visible) { outline: 3px solid #1877e0; outline-offset: 3px; }

.actions { display: flex; gap: 4px; margin-left: auto; }

.hint { margin: 0; font-size: 0.875rem; color: #4a5376; text-align: center; }

.turn-phone {
  display: none;
  margin: 0 0 4px;
  padding: 6px 10px;
  border-radius: var(--radius);
  background: var(--lemon);
  font-size: 0.875rem;
  text-align: center;
}

h2 { margin: 0; font: italic 700 1.15rem / 1.2 var(--font-heading); color: var(--ink); }

.tools {
  grid-area: tools;
  display: grid;
  grid-template-columns: repeat(6, minmax(0, 1fr));
  gap: 7px;

  h2 { grid-column: 1 / -1; }
  .tool + h2 { margin-top: 6px; }
}

/* Each tool is an enamel tile, and the one in hand is turned over to its dark side. */
.tool {
  grid-column: span 3;
  display: grid;
  justify-items: center;
  gap: 0;
  height: auto;
  padding: 6px 2px 5px;
  border: var(--rim);
  background: var(--mint);
  box-shadow: inset 2px 2px 0 #fffa;
  color: var(--ink);
  line-height: 1.15;

  &:nth-of-type(n + 7) { grid-column: span 2; padding-inline: 0; small { font-size: 0.7rem; } }
  &:nth-of-type(3n + 2) { background: var(--peach); }
  &:nth-of-type(3n) { background: var(--lemon); }
  &:hover svg { rotate: -6deg; }

  svg { width: 46px; height: 38px; transition: rotate 0.15s; }
  b { font-size: 0.85rem; }
  small { font-size: 0.75rem; font-weight: 400; color: inherit; }

  &[aria-pressed="true"] {
    background: #3554ad;
    box-shadow: 0 0 0 3px #ffd21f;
    color: #fff;
  }
}

.from-bar {
  grid-column: 1 / -1;
  display: flex;
  flex-wrap: wrap;
  align-items: center;
  place-content: center;
  gap: 2px 8px;
  padding: 5px 2px;
  border: var(--rim);
  border-radius: var(--radius);
  background: var(--cream);
  color: var(--ink);
  font-size: 0.85rem;
  font-weight: 700;
  line-height: 1.15;
  text-align: center;
  cursor: pointer;

  input { margin: 0; }
  &:has(:checked) { background: #ffd21f; }
}

.transport {
  display: flex;
  gap: 10px;
  margin-top: 4px;

  > button { height: 58px; border: var(--rim); }
  .play { width: 142px; font-size: 1.05rem; font-weight: 700; }
  .loop[aria-pressed="true"] { background: #ffd21f; color: var(--ink); }
}

.timeline {
  flex: 1;
  display: flex;
  min-height: 58px;
  overflow: hidden;
  border: var(--rim);
  border-radius: var(--radius);
  container-type: inline-size;

  .phase {
    flex: var(--bars) 0 0;
    display: grid;
    grid-template: 1fr 26px / repeat(var(--bars), 1fr);
  }

  button {
    position: relative;
    min-height: 0;
    border-radius: 0;
    line-height: 1.1;
    text-align: center;
    outline-offset: -3px;
  }

  button:hover { background: #fff4; }
  .part { grid-column: 1 / -1; padding: 0 2px 3px; font-size: 0.85rem; white-space: nowrap; }
  [aria-current="step"] { font-weight: 700; }
  .played { position: absolute; inset: auto auto 0 0; height: 4px; background: #f0562f; }

  .bar {
    min-width: 0;
    padding: 0 0 8px;
    box-shadow: inset 1px 1px 0 #8089a888;
    font-size: clamp(0.6rem, 1.7cqw, 0.75rem);

    &[aria-current="time"] { background: #ffd21f; color: var(--ink); font-weight: 700; }

    /* Each mark is against the bar line at which its tarp goes up or comes down. */
    &.goes-up::before, &.comes-down::after {
      content: "";
      position: absolute;
      bottom: 1px;
      width: min(10px, 50%);
      height: 8px;
      background: currentColor;
    }

    &.goes-up::before { left: 0; clip-path: polygon(50% 0, 100% 100%, 0 100%); }
    &.comes-down::after { right: 0; clip-path: polygon(0 0, 100% 0, 50% 100%); }
  }

  .phase-early { background: var(--lemon); color: var(--ink); }
  .phase-darkening { background: linear-gradient(90deg, var(--peach), #aaa9c9); color: var(--ink); }
  .phase-thunder { background: #5d6399; color: #fff; }
  .phase-downpour { background: #26335f; color: #fff; }
  .phase-easing { background: linear-gradient(90deg, #9db7d6, var(--mint)); color: var(--ink); }
}

.ledger {
  position: absolute;
  right: 14px;
  bottom: 7px;
  display: grid;
  margin: 0;
  color: var(--cream);
  font-size: max(0.7rem, 1.4cqw);
  font-variant-numeric: tabular-nums;
  line-height: 1.3;
  text-align: right;
  pointer-events: none;
}

/* The picked tarp's bars lie in the sky, where they hide none of the market. */
.picked-bars {
  position: absolute;
  top: 8px;
  left: 8px;
  display: flex;
  flex-flow: row wrap;
  align-items: center;
  gap: 2px 8px;
  width: 23rem;
  max-width: 100%;
  padding: 4px 4px 4px 10px;
  border: var(--rim);
  border-radius: var(--radius);
  background: var(--cream);
  box-shadow: 0 0 0 3px #ffd21f;

  label { flex: 1; display: flex; align-items: center; justify-content: end; gap: 5px; font-size: 0.8rem; line-height: 1.1; }
  input { flex: none; width: 2.8rem; min-width: 0; padding-inline: 0; text-align: center; }
  p { flex-basis: 100%; margin: 0; color: #a3251d; font-size: 0.8rem; line-height: 1.2; }
}

.gloom { position: absolute; inset: 0; background: #0e2468; will-change: opacity; }

.countdown { font: italic 700 36px var(--font-heading); fill: var(--lemon); }

@media (prefers-reduced-motion: reduce) {
  .flash, .band path { display: none; }
}

.settings {
  grid-area: settings;
  display: grid;
  align-content: start;
  gap: 9px;
  margin-top: 4px;

  select { border: var(--rim); background-color: var(--cream); color: var(--ink); }
  small { margin-left: 4px; font-weight: 400; }
}

.actions > button:not(.ghost) { border: var(--rim); background: var(--cream); color: var(--ink); }

dialog {
  width: min(42rem, 100vw - 24px);
  max-width: none;
  border: 3px solid var(--ink);
  background: var(--cream);
  color: var(--ink);

  h2 { margin: 18px 0 10px; font-size: 1.4rem; outline: none; }
  h2:first-child { margin-top: 0; }
}

.shielded { display: contents; }
.shield { position: fixed; z-index: 1; width: 100px; height: 100px; margin: -50px; border-radius: 50%; }

.field-row {
  display: grid;
  grid-template-columns: 1fr auto;
  gap: 8px;
  margin-top: 12px;

  button { align-self: end; }
}

.markets {
  display: grid;
  grid-template-columns: repeat(auto-fill, minmax(16rem, 1fr));
  gap: 4px;
  margin: 0;
  padding: 0;
  list-style: none;

  &:not(:has(li)) { display: none; }
  li { display: flex; align-items: center; margin: 0; --tile: var(--mint); }
  li:nth-child(3n + 2) { --tile: var(--peach); }
  li:nth-child(3n) { --tile: var(--lemon); }
}

.market {
  flex: 1;
  display: flex;
  align-items: center;
  justify-content: start;
  gap: 10px;
  padding: 5px;
  text-align: left;

  &:hover { background: #1d2b5312; }
  svg { flex: none; width: 96px; height: 58px; border: var(--rim); border-radius: 8px; background: var(--tile); }
  span { display: grid; line-height: 1.25; overflow-wrap: anywhere; }
}

.invitation { font: italic 700 23px var(--font-heading); fill: var(--ink); }

.lessons { display: grid; gap: 6px; margin: 0; }
dl.shortcuts { display: block; columns: 11rem; column-gap: 24px; > * { break-inside: avoid; } }

@media (max-height: 720px) {
  .tool small { display: none; }
}

/* On a narrow screen the tools go under the stage, and the ledger comes out of the picture. */
@media (max-width: 980px) {
  .page {
    grid-template: "masthead" "stage" "tools" "settings" 1fr / minmax(0, max(520px, 150dvh));
    padding: 8px;
  }

  .masthead > p, .tools h2, .tool small { display: none; }
  .ledger { position: static; margin-top: 8px; color: inherit; font-size: 0.72rem; text-align: center; }
  .picked-bars { position: static; margin: 10px auto 0; }
  .hint { min-height: 3lh; }
  .tools { grid-template-columns: repeat(auto-fit, minmax(62px, 1fr)); }
  .from-bar { grid-column: auto; font-size: 0.75rem; }
  .tool:nth-of-type(n) { grid-column: auto; b { font-size: 0.75rem; } }
  .settings { grid-template-columns: repeat(auto-fit, minmax(10rem, 1fr)); h2 { grid-column: 1 / -1; } }
  .transport { flex-wrap: wrap; > button { flex: 1; height: 46px; } }
  .timeline { order: 1; flex-basis: 100%; .part { font-size: 0.68rem; } }
}

@media (max-width: 520px) {
  .masthead { justify-content: center; }
  .actions { margin-left: 0; }
  .scene { margin-inline: -8px; border-radius: 0; }
  .settings { grid-template-columns: 1fr; }

  /* Sixteen bars to a row leaves each one wide enough for a finger. */
  .timeline { flex-wrap: wrap; .phase { flex-basis: calc(var(--bars) * 6%); height: 56px; } }
}

@media (max-width: 520px) and (orientation: portrait) {
  .turn-phone { display: block; }
}

/* On a phone that's on its side, the tools, the hill and the transport fill the first screen. */
@media (max-height: 500px) and (min-width: 521px) {
  .page {
    grid-template:
      "tools scene"
      "transport transport"
      "ledger ledger"
      "hint hint"
      "masthead masthead"
      "settings settings" 1fr
      / minmax(140px, 1fr) minmax(0, calc((100svh - 70px) * 1.6));
    gap: 7px 10px;
    padding: 6px 10px 10px;
  }

  .stage, .picture { display: contents; }
  .scene { grid-area: scene; }
  .picked-bars { grid-area: scene; place-self: start; position: relative; inset: 0; margin: 0; }
  .ledger { grid-area: ledger; position: static; margin: 0; color: inherit; font-size: 0.8rem; text-align: center; }
  .hint { grid-area: hint; min-height: 0; }
  .tools { grid-template: repeat(4, 1fr) minmax(min-content, 1fr) / repeat(2, minmax(0, 1fr)); gap: 4px; h2 { display: none; } }

  .tool:nth-of-type(n) {
    grid-column: auto;
    align-content: center;
    min-height: 0;
    padding: 1px;

    svg { height: min(9svh, 20svh - 39px); }
    b { font-size: 0.75rem; }
  }

  .from-bar { grid-column: auto; gap: 0 6px; min-height: 0; padding: 0; font-size: 0.75rem; }

  /* The two buttons are narrow, to leave the width to the bars. */
  .transport {
    grid-area: transport;
    flex-wrap: nowrap;
    gap: 6px;
    margin: 0;

    > button { flex: none; flex-direction: column; gap: 2px; height: 54px; padding: 0 4px; font-size: 0.75rem; }
    .play { width: 76px; font-size: 0.85rem; }
  }

  .timeline { order: 0; flex-basis: 0; min-height: 54px; }

  /* The smallest have room to number only every other bar. */
  @container (max-width: 480px) {
    .bar:nth-of-type(odd):not([aria-current="time"]) span { opacity: 0; }
  }
}
