# Tarpaulins Before the Rain

A hillside Freetown market is a drum machine played by rain. It's a web page that synthesizes its own sound, written in Stet. Stet's pages are experimental, and this one has been tried only in Chromium.

    stet run --watch    # serves it on port 8080
    stet test           # the page tests need Chromium
    stet prove
    stet release        # writes the site to site/dist

## Playing it

- **Let it rain** starts a storm of 32 bars. The timeline jumps to a part of it, and **Stay here** repeats that part while you work.
- Pick one of the six **wares** and click tiles. Each column is a sixteenth of a bar, and higher terraces sound higher.
- Pick the **tarpaulin** and drag along a terrace, for up to eight tiles. A tarp three wide holds three bars of early rain, and then pours three gushes from the end that you pulled. They fall a terrace each step, and play each stall on the way to the next tarp or the gutter. Click a tarp to turn it, or drag it elsewhere. It replaces any that are in its way.
- Water that's left with no tarp, however the tarp went and even in the middle of a drag, hangs as a swollen drop on the tile that it will fall from, and counts as falling. While the storm is stopped it waits in silence, and a tarp that's put over it holds it again.
- Choose the tuning, the wind's tempo and how the rain eases. In the last bar the traders tip out their tarps.
- **Markets** has five to start from, and keeps yours by name. **Share** gives a link or a WAV file. **?** lists the keys.

The market that you last changed, in any tab, comes back after a reload. Opening a link leaves it alone, but changing the shared market replaces it, so save by name what you want to keep.

## Where the brief was open

- It asks for thunder, and also that each sound comes from a drop or a spill. Thunder is the one exception. It falls on the first beat of a bar, with its lightning. There's no other background sound, and no preview when you set out a stall.
- "On the beat" is taken to mean on a sixteenth.
- You can change the market in the rain, and the water that's been caught stays on the hill. So what you hear after a change or a repeat is a live performance. A link, a recording or a jump on the timeline gives the piece as the present market would play it from the start.

## The rules that it keeps

These are proved, for every market, and even if it's changed between any two steps:

- **Caught water is never lost.** Every cup that a tarp has caught is in a tarp, falling, or in the gutter.
- **The count adds up, and "in tarps" is the sum of the gauges,** whichever tarps are up now. That the page prints those figures is only tested.
- **Water always goes on downhill.** A terrace gains only the rain on its own tarps and what fell from the one just above. When the storm ends, every cup has reached the gutter.
- **Every note but the thunder comes from water** landing on a stall, a tarp or the gutter, and each such landing makes a note. A covered stall makes none. Mixing the notes, which plays a unison only once, is only tested.
- **When the downpour breaks, every tarp overflows.** A thunderclap's count is the number of bars until then.
- **A fuller tarp is never given a higher pitch,** and a full one's is lower than an empty one's. That each drop uses its tarp's true load is only tested.
- **A piece's code gives back the same piece:** its stalls, tarps, tuning, easing and tempo. Putting that code in links and storage is only tested.
- **Tarps never overlap.**

The same piece plays the same notes because they're worked out by pure functions of it, which use no clock and nothing random. The proofs cover calls that return, and don't rule out a panic.

These are only tested:

- **Each sound lands on the beat,** in the scheduler, at fake speakers and in the samples of a real recording. If the page stalls for about a fifth of a second, the pulse starts afresh and no step is skipped.
- **Each drop or spill is seen** to arrive and splash as its note sounds, through the whole storm of each ready-made market.
- **Every caught cup that hasn't gone to sea is in the picture:** on a gauge, in a hanging drop or in a gush. That's tried frame by frame while the tarps are changed at random, in the rain and out of it.
- When a tarp tips, how long it pours and which column it pours down, and that water with no tarp falls from the tile where it hung.
- The gestures, undo, saving, and the figures and positions that the page draws.
- The voices' pitch and range. They've been measured, but nobody has yet listened to them.

The live link to the audio clock, in audio/speakers.stet, was measured by hand, and no test checks its timing. It doesn't allow for the delay of wireless headphones. The artwork was checked only by eye. A change to the market is heard a quarter of a second later, since drops that are already falling still land. For that long, the water of a tarp that has just gone hangs in sight, and may still gain those drops or run to where the tarp's lip was.

## The code

In site/src, rules/ has the market, the storm, the water and the score, with no vars or views. audio/ makes the sound, state/ has the shared vars, scene/ draws the hill, and controls/ has the rest of the page.

It uses Stet's look, icons, dialog, toasts, tooltips, shortcuts and extra/undo. It leaves extra/sortable, which reorders lists, and extra/gestures, which pans and zooms, since here things are painted and stretched on fixed tiles. The timeline isn't widgets/tabs, because it has no panels and moves by itself. Space is handled outside widgets/shortcuts, which would take it from a button that has the focus.
