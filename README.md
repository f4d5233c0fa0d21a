# Tarpaulins Before the Rain

A hillside Freetown market is a drum machine played by rain. It's a web page that synthesizes its own sound, written in Stet. Stet's pages are experimental, and this one has been tried only in Chromium.

    stet run --watch      # serves it on port 8080
    stet test --scripts   # needs Chromium, and Python for the scripts
    stet prove
    stet release          # writes the site to site/dist

## Playing it

- **Let it rain** starts a storm of 32 bars, after waiting up to two seconds for the speakers. The timeline jumps to a part of it or to a bar, and **Stay here** repeats a part while you work.
- On slow speakers **the picture waits** for the sound. The whole storm is held back by the delay that the browser reports, up to 0.6 s. A delay that's missing, negative, infinite or not a number counts as none. On top of that, the picture allows for the time that a sound spends in the sound card's buffer, which is usually 10 ms or less. What your hands do shows at once, and the water answers that much later.
- Pick one of the six **wares** and click tiles. Each column is a sixteenth of a bar, and higher terraces sound higher.
- Drag a ware from a bare tile to set out a row, or the **broom** to clear one. Within half a tile of the hill's edge, such a stroke acts on the nearest tile. Further out it does nothing, and it takes up again where it comes back.
- Pick the **tarpaulin** and drag along a terrace, for up to eight tiles. A tarp three wide holds three bars of early rain, and then pours three gushes from the end that you pulled. They fall a terrace each step, and play each stall on the way to the next tarp or the gutter. Click a tarp to turn it, or drag it elsewhere. It replaces any that are up and in its way.
- Water that's left with no tarp, however the tarp went and even in the middle of a drag, hangs as a swollen drop on the tile that it will fall from, and counts as falling. While the storm is stopped it waits in silence, and a tarp that's put over it holds it again.
- Choose the tuning, the wind's tempo and how the rain eases. In the last bar the traders tip out their tarps.
- **Markets** has six to start from, of which Congo Market has tarps that come and go, and keeps yours by name. **Share** gives a link or a WAV file. **?** lists the keys. Its letters and numbers also work while the list of tunings or easings has the focus and is closed, and then leave that list alone.
- An **Undo** or **Redo** that brings back another market starts the storm afresh from bar 1, as opening one does, and neither starts nor pauses it. Any other leaves the storm where it is.
- **A double click doesn't go through a dialog.** For half a second after a click or tap in or around one, the page behind takes no press within 50 pixels of that spot. A later press, or one further off, counts as usual.
- On a phone that's on its side, the hill, the tools, the **From this bar** switch, the play button and the timeline are all in sight, and the rest is below them. Upright, the page suggests turning it.

The market that you last changed, in any tab, comes back after a reload. Listening to a link leaves it alone. Back from the link shows it again, from bar 1, and Forward shows the link's. Neither saves anything. If another market takes its place, whether from **Markets**, a link that you change or another tab, it's kept in **Markets** as an "Unsaved market". One that you delete or replace by name can be put back for ten seconds.

**If the browser's storage is full or blocked,** a stored market isn't written over, or called kept, until its copy really is stored. The other market still opens and can be changed, but a warning says that it isn't being saved, and a reload brings back the stored one. The warning shows once for each market, and stays until it's dismissed or a save works. Each change tries again, and so does its **Try again** button. If there's room by the time another market takes the unsaved one's place, that's kept in **Markets** too. Otherwise only Undo has it. **Markets** lists just what's stored, and says so if it can't save, delete or put back a market.

## Hearing a stall as it's set out

- When you let go, **one drop of early rain** falls on the stall that you set out. It plays its ware, at its terrace's pitch in the present tuning and at bar 1's strength, within 0.6 s, not counting the speakers' own start and delay. While the storm is stopped it usually takes 0.1 s.
- A gesture gives one note at most: the new stall for a click, the first for a row, and the carried one on its new tile. Stalls in quick succession each get theirs, though two alike at one moment may sound as one.
- Nothing is played for removing a stall, a drag that's given up or changes nothing, the other tools, Undo, Redo, opening a market or changing the tuning. Swapping two stalls of one ware changes nothing.
- It never starts or pauses the storm, and changes nothing in the piece, its link, its recording or the count of cups. A browser that can't make sound gets no drop and no message.
- The ticket doesn't lift the brief's rules for sound, so they hold for this note too:
  - **Its drop is seen** to fall and splash.
  - **A covered stall stays quiet,** and gets no drop. That goes by the tarps that are up as the drop would land. A row whose first stall is covered plays nothing.
  - **In the rain it lands on the beat,** with the next step to be cued, and is mixed with that step's notes. So a crowded step turns it down with the rest, and a harder note in unison stands for both.
- Picking a ware gets the speakers ready, in silence. If they're still starting, notes wait up to two seconds from the latest stall, as the storm does, and then sound together. After that they're dropped, and aren't saved up for later.

## Tarps that come and go

- Each tarp has a **first and a last bar**, from 1 to 32, and is up from the start of one to the end of the other. Otherwise it catches and silences nothing, and doesn't overflow at the downpour. Tarps may share tiles if they share no bar. Stalls stand throughout.
- Going up and coming down are silent. A tarp that comes down leaves its water as a swept one does, even in mid-pour: it all falls from the lip's tile on the next step, unless a tarp is then up over that tile. Under **Stay here**, tarps follow the bar numbers.
- The **present bar** is the one that's shown, or 32 after the storm. The tools act only on tarps that are up in it, and a drag belongs to the bar in which it was pressed.
- **From this bar** starts off, and isn't part of the piece.
  - Off, a new tarp is for bars 1 to 32, one that's turned or moved keeps its bars, and one that's swept or thrown away goes altogether.
  - On, a new tarp runs from the present bar to 32. One that's swept or thrown away ends with the bar before, or goes if this is its first. One that's turned or moved ends likewise, and a second tarp, with the change, takes its remaining bars.
  - Either way, tarps that are up and in the way go as if swept. The new or moved tarp then stops short of any others on its tiles, and keeps the unbroken run of free bars around the present one.
- **Set bars** picks a tarp that's up, and shows its two bars to read and set. It stays picked if that takes it down. Bars that are out of range, run backwards or clash with another tarp are refused, with the reason. Each gesture or setting is one step for Undo.
  - **Set** takes both bars at once, and gives just those, whichever way the switch is. After a refusal the fields show the tarp's own bars again. Another tool or market, or a click on a tile with no tarp up, lets go of the tarp.
- The timeline jumps to any bar, and marks where tarps go up (▲) and come down (▼), other than at the storm's own start and end. They do so in the picture as their bar line is heard. For the four bars before one goes up it's seen waiting, with its first bar and no gauge. Dotted lines go by the tarps that are up.
- Links, saves, jumps and recordings keep the bars. Those from before tarps had bars open with every tarp up throughout, and a market whose tarps all are still gets the same link.
- A pause shows the next step to be played, so one that falls on a bar line shows the new bar and its tarps.
- After a jump in the rain, **the bar, its tarps and its water change together,** a step before the new bar's first is heard, so that its drops and gushes are seen to fall. Water from a tarp that comes down on that very bar line hangs for that step, and then falls.

## Limits

- A second finger is ignored until the first lifts.
- A run of changes to the wind is one step for Undo, and Undo keeps 200 steps.
- A browser that can't make sound can't record.
- Forced colors hide the timeline's marks.

## Where the brief was open

- It asks for thunder, and also that each sound comes from a drop or a spill. Thunder is the one exception. It falls on the first beat of a bar, with its lightning. There's no other background sound.
- "On the beat" is taken to mean on a sixteenth.
- You can change the market in the rain, and the water that's been caught stays on the hill. So what you hear after a change or a repeat is a live performance. A link, a recording or a jump on the timeline gives the piece as the present market would play it from the start.

## The rules that it keeps

These are proved, for every market, and even if it's changed between any two steps. Each says where its proof stops, and they all share two gaps:

- **How the page uses the rules is only tested.** That includes giving them the present market, tuning, bar and switch, carrying the water from one step to the next, and showing their answers.
- **The weather is only tested,** on examples: how much it rains on each step, and that the traders tip out their tarps only in the last bar.

**The water**

- **Caught water is never lost.** Every cup that a tarp has caught is in a tarp, falling, or in the gutter. That's within one performance, and a jump starts another, as does opening a market or bringing one back by Undo or Redo.
- **The count adds up, and "in tarps" is the sum of the gauges,** whichever tarps are up now. A gauge gains what lands on its tarp, and loses what pours.
- **Water always goes on downhill.** It falls straight down, a terrace each step, and changes column only by running to a tarp's lip. Water with no tarp falls from the tile where it hung. When the storm ends, every cup has reached the gutter.
- **A tarp tips on the step that fills it.** It holds its width times its width in cups. It pours for as many steps as it's wide, each time an even share of what's left, with no dry gush, and ends empty. In the last bar it pours everything at once. A pour belongs to the lip's tile: it stops if the lip is moved, and a new tarp with its lip there finishes it, even though it isn't full.
- **When the downpour breaks, every tarp that's up overflows.** A thunderclap's count is the number of bars until then. That there are five claps, and the countdown that's shown, are only tested.
- **No tile has two tarps in one bar.**
- **A tarp counts only in its own bars,** in all of these rules for the water and the sound.

**The sound**

- **Every note but the thunder comes from water** landing on a stall, a tarp or the gutter, and each such landing makes just one note. A covered stall makes none. How hard a note is struck is only tested.
- **A stall's note has its terrace's pitch,** and a higher terrace's is higher. Rice sacks and zinc roofs are then played with half the tuning's intervals, so an octave up the hill is half an octave for them. That, and each tuning's own intervals, are only tested.
- **A tarp goes down a note for each fifth that it fills,** so a fuller one is never higher. A drop's note goes by what the gauge read before the step, plus the water that lands on its own tile. So drops that strike one tarp on the same step don't count each other's water.
- **The mix neither adds nor drops a sound,** except that notes in unison are played once, by the hardest struck. Turning a pitch into a playback speed is only tested, and so is all loudness: that no sound is turned down to nothing, that more water never makes a step quieter, and that the cloudburst tops the claps before it.
- **The speakers are given nothing but the mix of a step's notes.** That rests on Stet's experimental model of a page, and doesn't cover code that goes to Web Audio without the Speakers port. That every step is sent to them is only tested.
- **A gesture that leaves a new stall on any tile chooses just one to be heard:** the one on the tile that was pressed, or the carried one on its new tile. Any other gesture chooses none.
- **A stall that's waiting to be heard gets one drop, the same as the early rain's in bar 1,** unless it's covered. The picture is given that drop too. In the rain, the step that it joins keeps its moment and all of its own water. While the storm is stopped, the drop brings no other sound. It's only tested that the chosen stall starts waiting when you let go, that its drop is then played, and that this leaves the piece, the link and the recording alone.

**The beat**

- **Each step is cued a sixteenth after the one before,** at least 50 ms ahead, and a jump keeps that pulse. No step is skipped or played twice, unless you jump or **Stay here** is on. A repeat goes back by whole bars, and the order of its steps is only tested. The pulse starts afresh after a pause, or if the page is held up for about a fifth of a second, as a jump can do on a slow device. That rounding doesn't build up is only tested, over an hour.
- **The sound keeps that pulse on the audio clock.** Each sound is scheduled within about 60 ms of its cue. If that clock strays from the page's by up to 30 ms, nothing moves. Up to 60 ms, a step moves by half a millisecond at most. Beyond that the sound jumps back into step, and the pulse breaks once. A device's buffer that's longer than 30 ms adds the difference to the 60 ms, but not to the 30. Reading the two clocks, and that slow drift never breaks the pulse, are only tested.
- **The picture's clock never runs backwards,** and it's never asked to wait for more than 0.6 s and one buffer. That wait moves no sound, and cueing new steps never takes away one that the picture is still showing. That the page draws by that clock, and that it keeps up, are only tested.

**The piece**

- **Sweeping, or setting out a row, changes only tiles that the pointer passed within half a tile of,** and takes down only tarps over those. Between two readings the pointer is taken to go straight. Finding the pointer and that line, that each tile on the way is acted on, and what carrying a stall does to other tiles, are only tested.
- **With From this bar on, no click or drag on tarps changes a note before its bar.** Sweeping a stall does, since stalls stand throughout, and so can typing a tarp's bars. With the switch on or off, a gesture leaves alone every tarp that isn't up in its bar.
- **A new, turned or moved tarp stops short of others on its tiles.** Of the bars that it would have had, it keeps the unbroken run of free ones around the present bar. Which bars it would have had, and that a swept tarp has none left from the present one on, are only tested, against a slow, plain model.
- **The bars that you type are set if they're in range, in order and free,** and are otherwise refused. Nothing else changes, and a refusal changes nothing. Reading the fields, and which reason is given, are only tested.
- **The water that's worked out for a jump is what the whole piece has at that step.** That the timeline plays on from that water, and that a recording is made from the same piece, are only tested.
- **A piece's code gives back the same piece:** its stalls, its tarps and their bars, its tuning, easing and tempo. Putting that code in links and storage, and reading older codes, are only tested.

The same piece plays the same notes because they're worked out by pure functions of it, which use no clock and nothing random. The proofs cover calls that return, and don't rule out a panic. That no step is played after the storm's end is checked at run time.

These are only tested:

- **A recording is what the speakers play.** test/live_and_recorded.py plays one whole storm on the built site, with every ware, a cascade of tarps and others that come and go, and compares every sample. Its audio clock is simulated and moves in jumps, and the page is held up now and then. It's tried at 44,100 and 48,000 samples a second, and for the pulse alone, with a long buffer. No test uses a real sound card.
- **Each splash is within 60 ms of when it's heard,** with a delay of up to 0.6 s. On a long buffer that's from the second bar on. test/seen_and_heard.py watches whole storms on the built site, with simulated buffers of up to 186 ms, and finds no step off the beat. If the delay changes, the picture stands still or runs at double speed, and is back in step within a second.
- **Each drop or spill is seen** to arrive and splash as its note sounds. That's tried through the whole storm of each ready-made market, and frame by frame under random tarps, while tarps, stalls, tempo and easing change and the storm is paused, repeated and jumped. Those tests read the positions that the page is given, and a few others read the page.
- **Every caught cup that hasn't gone to sea is in the picture:** on a gauge, in a hanging drop or in a gush. That's tried frame by frame while the tarps come and go or are changed at random, in the rain and out of it, and whatever the delay.
- **After a jump, the bar, tarps and water that are shown belong to one moment of the storm.** That's tried frame by frame, through random jumps and pauses, against the storm played straight through. The splashes of notes from before the jump still fade.
- **A stall is heard within 0.6 s of letting go,** by pointer, touch and keys, in the rain at the slowest tempo, and on speakers that are slow to start. test/first_note.py times it on a freshly loaded page with Chromium's own clocks, in the largest market too, and tries browsers whose sound is missing or broken. Making the voices holds the page up once, for about 0.2 s on a desktop, when a ware is first picked. A stall that's set out in that time waits for it, so on a much slower device that one could be late.
- A tarp is seen to go up within 60 ms of its bar line, with a delay of 560 ms. A waiting tarp's tag hides no stall or gauge, with up to four on a tile.
- The largest market, with 3,072 tarps, opens, jumps and plays its last bar in test/largest_market.py.
- Whole storms on random markets, with tarps that come and go, give the same notes as a slow, plain model.
- Each ware has its own picture, on its button, in the preview and on the hill, and stands on its tile. A picture is known by one colored part. How it looks, and the scenery, were checked only by eye.
- Each voice's pitch, range, ring and brightness, and that each ware has its own in a real recording. They've been measured, but nobody has yet listened to them.
- **No market that you've made is lost** to a link, another market, a reload, Back, Forward or a second tab. That's tried on random sessions in two tabs. A browser that's killed can still lose its last minute of saves.
- **No stored market is written over before its copy is stored, and none is called kept when it isn't.** That's tried on random sessions in two tabs, while the storage fills to Chromium's own limit, refuses every write, or is freed. Replacing a market by name is left to you, and makes no copy unless you ask.
- **A double click or tap that closes a dialog does nothing behind it.** That's tried with each Close button and each ready-made market, and outside a dialog over each kind of control.
- The layout on a phone, in Chromium's windows from 568 by 280 to 1000 by 500. It hasn't been tried on a real one.
- The gestures, the timeline and its marks, the keys, undo, saving, and the figures and positions that the page draws.

A change to the market is heard a quarter of a second later, since drops that are already falling still land. For that long, the water of a tarp that has just gone hangs in sight, and may gain those drops, or hop to the tile that it will fall from. When another market is opened or brought back in the rain, the old one's bar and water are shown for that long too. Likewise, **Stay here** holds the next part if it's pressed in the last quarter second of one. On slow speakers, add their delay to each of those quarter seconds, since that much more sound is already on its way. If a browser slows a hidden tab's timers to one a second, the storm waits until they're back to speed.

## The code

In site/src, rules/ has the market, the storm, the water and the score, with no vars or views. A `Market` has every tarp with its bars, and the water sees only one bar's `Setup`. audio/ makes the sound, state/ has the shared vars, scene/ draws the hill, and controls/ has the rest of the page.

It uses Stet's look, icons, dialog, toasts, tooltips, shortcuts, list_keys and extra/undo. It leaves extra/sortable, which reorders lists, and extra/gestures, which pans and zooms, since here things are painted and stretched on fixed tiles. The timeline isn't widgets/tabs, because it has no panels and moves by itself. A tarp's bars are typed, and not set by widgets/range_slider, since a slide would pass through other tarps' bars, and a setting is taken or refused whole. Space is handled outside widgets/shortcuts, which would take it from a button that has the focus.
