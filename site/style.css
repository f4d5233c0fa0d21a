@import "stet/look";

@palette { color: #27408b; gray: warm }

:root {
  --ink: #1d2b53;
  --cream: #fffdf6;
  --mint: #b4ead2;
  --peach: #ffcfb5;
  --lemon: #fbf0a2;
  --rim: 2px solid var(--ink);
  --radius: 10px;
  --font-heading: "Iowan Old Style", "Palatino Linotype", Georgia, serif;
}

body, .page {
  background: #fbf3e2;
  color: var(--ink);
}

/* The stage is as wide as it can be while the whole instrument still fits the window's height. */
.page {
  display: grid;
  grid-template:
    "masthead masthead" auto
    "tools stage" auto
    "settings stage" 1fr
    / 232px minmax(0, max(680px, (100dvh - 178px) * 1.6));
  justify-content: center;
  gap: 10px 18px;
  padding: 10px 18px;
}

.masthead {
  grid-area: masthead;
  display: flex;
  flex-wrap: wrap;
  align-items: center;
  gap: 4px 16px;

  h1 { color: var(--ink); font-size: 1.75rem; font-style: italic; font-weight: 700; margin: 0; }
  > p { margin: 6px 0 0; color: #5b6382; }
}

.stage {
  grid-area: stage;
  display: grid;
  grid-template-columns: minmax(0, 1fr);
  align-content: start;
  gap: 8px;
}

.scene {
  position: relative;
  aspect-ratio: 1120 / 700;
  overflow: hidden;
  border-radius: 16px;
  box-shadow: 0 0 0 3px var(--ink);
  background: linear-gradient(#9fdbe6, #ffe9c4 28%);
  user-select: none;
  -webkit-user-select: none;

  > svg { position: absolute; inset: 0; width: 100%; height: 100%; will-change: transform; }
}
