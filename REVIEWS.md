# Reviews

## 2027-01-08, at 4539ecf

**No bug was found.** Terraces and steps count from 1 here.

### What was tried

All of it was on the built site in headless Chromium, with its own audio clock, and with mouse, touch and key input sent through the browser. Notes were read as they were scheduled, and nobody listened.

- **Hearing a stall:** a click, a row, a swap, a stall that's thrown away, a drag that's given up and 16 quick clicks. Also in the downpour, as the storm ends and after it, with a delay of 0.5 s, and with no sound at all. A note came 0.1 s after letting go, or within 0.4 s in the rain, among 2,816 tarps too.
- **The proved rules,** against a separate model. The count and every gauge agreed in each bar of ten random markets. So did the tarps and their bars through 250 random gestures, with From this bar on and off, and with Undo and Redo. The pulse held through jumps and Stay here.
- **Saved work:** links, a link that's cut short, Back and Forward, two tabs, and a page that comes back from the browser's cache after another has saved. Also odd names, six deletions put back, and storage that's blocked or full.
- **Recordings:** each took under 5 s, with 96 stalls and with 3,072 tarps. Only the one with 96 open stalls reached the limiter's ceiling, in 655 of its ten million samples. Two of one market differed by at most 1 in any 16-bit sample.
- **Other things:** shortcuts while typing and in dialogs, picking tarps on seven sizes of phone, and timers slowed to one a second.

Not tried: a real phone, real speakers, another browser, or one that's killed.

### For the owner to decide

These were all seen. README.md already gave the first four.

1. **Should a stall that's set out under a tarp be heard?** The ticket says "whenever I set out a stall", and its list of silent cases doesn't have this one. In Big Market, pick the basin and drag along terrace 1 from step 11 to step 16. Four basins are set out, three of them in the open, and nothing is heard. It goes by the bar that's shown, too: in Congo Market at bar 15, a basin on terrace 6, step 3 is silent, though the early rain plays it.
2. **Does 0.6 s have to hold on a slow phone?** With the processor slowed four times, a stall set out straight after the first ware was picked took 0.68 s. Slowed six times it took 1.05 s, or 0.78 s if there was 0.4 s between the two presses. Slowed four times, in the downpour with 80 tarps, a stall took up to 0.70 s. A jump to Downpour at that speed, with 96 stalls and six tarps, left 0.56 s between two steps in place of 0.15 s.
3. **Should a note wait longer for the speakers?** The ticket doesn't count their start. If that takes 2.5 s, the first stall is never heard. If it takes 1 s, it is.
4. **Should a stall keep bar 1's strength in the rain?** With basins on steps 2 to 16 of terrace 1, set one on step 1 in the downpour. It adds no note of its own, since the rain's, at over twice the gain, stands for both.
5. **Should rice sacks and zinc roofs follow the tuning?** They rise half as far as the other wares, in the storm and as they're set out. In Palm wine, terrace 1 is 600 cents above terrace 6 for them, and 1,200 for a basin. It's deliberate, but README.md didn't say so.
6. **Should a market be written over when storage is full?** Fill the browser's storage (this was done by hand, and ordinary use wouldn't), and open Bare hillside in place of an unsaved market. The page says both "Your earlier market is kept in Markets" and "Your changes couldn't be saved on this device". After a reload that market is gone.
7. **Should Undo pick a tarp again after another tool has let go of it?** Set a tarp's bars, choose the broom and press Undo. The tarp's two fields come back, with the broom still in hand. Nothing is lost.
