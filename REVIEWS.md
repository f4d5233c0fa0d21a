# Reviews

## 2027-01-08, at 4539ecf

**No bug was found.** Terraces and steps count from 1 here.

### What was tried

All of it was on the built site in headless Chromium, with its own audio clock, and with mouse, touch and key input sent through the browser. Notes were read as they were scheduled, and nobody listened.

- **Hearing a stall:** a click, a row, a swap, a stall that's thrown away, a drag that's given up and 16 quick clicks. Also in the downpour, as the storm ends and after it, with a delay of 0.5 s, and with no sound at all. A note came 0.1 s after letting go, or within 0.4 s in the rain, among 2,816 tarps too.
- **The proved rules,** against a separate model. The count and every gauge agreed in each bar of ten random markets. So did the tarps and their bars through 250 random gestures, with From this bar on and off, and with Undo and Redo. The pulse held through jumps and Stay here.
- **Saved work:** links, a link that's cut short, Back and Forward, two tabs, and a page that comes back from the browser's cache after another has saved. Also odd names, six deletions put back, and storage that's blocked or full.
- **Recordings:** each took under 5 s, with 96 stalls and with 3,072 tarps. Only the one with 96 open stalls reached the limiter's ceiling, in 655 of its ten million samples. Two of one market differed by at most 1 in any 16-bit sample.
- **Other things:** shortcuts while typing and in dialogs, picking tarps on seven sizes of phone, and timers slowed to one a second.

Not tried: a real phone, real speakers, another browser, or one that's killed.

### For the owner to decide

These were all seen. README.md already gave the first four.

1. **Should a stall that's set out under a tarp be heard?** The ticket says "whenever I set out a stall", and its list of silent cases doesn't have this one. In Big Market, pick the basin and drag along terrace 1 from step 11 to step 16. Four basins are set out, three of them in the open, and nothing is heard. It goes by the bar that's shown, too: in Congo Market at bar 15, a basin on terrace 6, step 3 is silent, though the early rain plays it.
2. **Does 0.6 s have to hold on a slow phone?** With the processor slowed four times, a stall set out straight after the first ware was picked took 0.68 s. Slowed six times it took 1.05 s, or 0.78 s if there was 0.4 s between the two presses. Slowed four times, in the downpour with 80 tarps, a stall took up to 0.70 s. A jump to Downpour at that speed, with 96 stalls and six tarps, left 0.56 s between two steps in place of 0.15 s.
3. **Should a note wait longer for the speakers?** The ticket doesn't count their start. If that takes 2.5 s, the first stall is never heard. If it takes 1 s, it is.
4. **Should a stall keep bar 1's strength in the rain?** With basins on steps 2 to 16 of terrace 1, set one on step 1 in the downpour. It adds no note of its own, since the rain's, at over twice the gain, stands for both.
5. **Should rice sacks and zinc roofs follow the tuning?** They rise half as far as the other wares, in the storm and as they're set out. In Palm wine, terrace 1 is 600 cents above terrace 6 for them, and 1,200 for a basin. It's deliberate, but README.md didn't say so.
6. **Should a market be written over when storage is full?** Fill the browser's storage (this was done by hand, and ordinary use wouldn't), and open Bare hillside in place of an unsaved market. The page says both "Your earlier market is kept in Markets" and "Your changes couldn't be saved on this device". After a reload that market is gone.
7. **Should Undo pick a tarp again after another tool has let go of it?** Set a tarp's bars, choose the broom and press Undo. The tarp's two fields come back, with the broom still in hand. Nothing is lost.

## 2027-01-08, a second review, at 2c602eb

**One small bug was found.** It loses nothing. This review looked where the first didn't, and its seven questions still stand.

### The bug

**Double-clicking a market in Markets opens it, and then changes it.**

- **Input:** on a fresh page at 1366 by 768, press Markets and double-click the middle of Dove Cot's button. It's the same with 0.06 s or 0.25 s between the clicks.
- **The right answer** is Dove Cot as it is, with three tarps, and in silence. The user has only chosen a market, and the ticket says that nothing is played for opening one.
- **What it did:** Dove Cot has a fourth tarp, one tile wide, on terrace 2, step 2. There's no message, and that tarp is still there after a reload, and in the link. Undo takes it away, but someone who's new to the market can't tell that it doesn't belong.
- **Also seen:** at that size five of the six ready-made markets are changed, and at 1920 by 1080 all six. A double tap at 844 by 390 changed Kroo Town Road. With the basin in hand, Bare hillside opens with a basin on terrace 3, step 2, and its note is played. Double-clicking Share's Close button adds a tarp to the market that's open.

### What was tried

All of it was on the built site in headless Chromium, with mouse, touch and key input sent through the browser. Nobody listened.

- **Live against recorded:** four whole storms, one for each tuning and easing, each paused over 30 times. Every step had the recording's voices and pitches. In WAV files at 70, 113 and 140 beats a minute, the notes that were timed kept the beat to within a sample.
- **The pulse** held through 12 minutes of Stay here in the downpour, with 96 stalls at the fastest tempo, and memory levelled off. It also held while recording, in a hidden tab, with an arrow held on the timeline, and on audio clocks of 8,000 to 192,000 samples a second. It came back after the page was frozen or left, or its sound suspended.
- **Saved work:** a browser that's closed or killed, a frozen tab while another saves, 500 saved markets, and Delete pressed twice or held. Also Back and Forward after changing the settings, with and without the browser's cache, and links with something added to them.
- **Input:** 19 odd entries for a bar, and shortcuts with the focus on each kind of control. In mid-drag: a right click, keys, Undo, a resize and a link.
- **Layout:** 170 window sizes at each of two text sizes, dark mode and forced colors. The tiles were always drawn where the pointer's arithmetic puts them.

Not tried: a real phone, real speakers, a screen reader or another browser.

### For the owner to decide

These were all seen. README.md gives only the first.

1. **Is it all right that a killed browser loses a named save?** Set out eight stalls, a second apart, save them as "Mine", and kill the browser 20 s later. It comes back with four stalls, and no "Mine". Closing it in the usual way lost nothing.
2. **Should P still play the storm after a tuning is chosen?** The list keeps the focus, and takes the letters. Choose Harmattan and press P: the tuning becomes Palm wine, and no rain starts. B and S choose Balangi and Sunday hymn.
3. **Should two fingers set out two stalls?** Tap one tile, and touch another 20 ms before the first finger lifts. The second gets no stall and no note. The code means to ignore it, but someone who's drumming with two thumbs may not expect that.
4. **Should undoing the opening of a market start the storm afresh, as opening one does?** From a market with one basin and no tarp, open Dove Cot, jump to bar 18 and press Undo. The basin is back, at bar 18, with Dove Cot's water: "483 cups caught = 0 in tarps + 40 falling + 443 gone to sea".
5. **Should each slide of the wind be its own step for Undo?** Set it from 100 to 105, play and pause, and set it to 131. One Undo gives 100. Undo also stops after 200 steps.
6. **Do larger text and forced colors matter?** With the browser's text at 24 pixels and a window of 640 by 300, a picked tarp's fields cover ten tiles. In forced colors, the timeline's ▲ and ▼ can't be seen.
7. **Should a browser with no Web Audio say why it can't record?** There, Download the sound ends in an uncaught error, and "Something went wrong."
